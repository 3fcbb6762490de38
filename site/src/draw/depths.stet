// The order in which things are drawn, from the back to the front. A shape covers those of less
// depth. The gaps leave each thing room to add a little, for its own details.

// These lie flat, under everyone's feet.
pub const on_the_grass: F32 = -200
pub const shadow: F32 = -150

// Until the storm breaks, its cloud keeps behind any cart that waits on the same side.
pub const waiting_cloud: F32 = -120

// Whatever stands is as deep as it's far south, in metres. The yurt and what's in it keep within
// this much of 0, so anything outdoors is put that much farther back or forward.
pub const room_for_the_yurt: F32 = 50

pub const ribbon: F32 = 200

// As the cloud crosses, two smaller ones come out from behind it.
pub const farthest_cloud: F32 = 280
pub const middle_cloud: F32 = 290
pub const nearest_cloud: F32 = 300
