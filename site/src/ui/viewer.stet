// How the specimen is being looked at.
import ../rules/camera { Camera, Pose, opening_pose }

// A blade that's this far from the plane is clear of any specimen.
pub const blade_clear = 90.0

// She can rock the specimen enough to see its depth, but not enough to look straight at the plane.
const most_yaw = 40.0
const most_pitch = 14.0

pub var pose = opening_pose
pub var blade_height = blade_clear

pub live camera = Camera(@pose)

pub fn turn(yaw: F64, pitch: F64) {
  @pose.yaw = (@pose.yaw + yaw).clamp(-most_yaw, most_yaw)
  @pose.pitch =
    (@pose.pitch + pitch).clamp(opening_pose.pitch - most_pitch, opening_pose.pitch + most_pitch)
}

pub fn start_afresh() { @pose = opening_pose }
