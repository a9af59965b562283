// Adds up the influence of many sources on many targets in the plane.

pub module
