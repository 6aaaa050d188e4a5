// A cube's offset from its leader is sent as two i16s, which have to span a row of all the cubes.
pub const max_cubes = 32_768

// The number that a cube is given when it's made. It's all that a new cube knows.
pub type Serial = u16 where it < max_cubes
