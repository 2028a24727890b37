// The vector that the fast code works on. Each lane holds a number of a different frame.

// This is several registers wide, so that the processor always has independent work to overlap.
pub const count = 32

pub type Row = [F32; count]

pub const zeros: Row = [0.0; count]
pub const ones: Row = [1.0; count]

pub type Lane = Int where 0 <= it < count

// The numbers that one lane has in these rows.
pub spec fn column(rows: [Row], k: Lane) -> [F32] { rows.map(row => row[k]) }

// A mask has a bit for each lane.
pub spec fn has_lane(mask: u32, k: Lane) -> Bool { (mask >> k) & 1 == 1 }

pub inline fn without_lane(mask: u32, lane: Lane) -> u32 {
  claim every k in 0..count { has_lane(result, k) == (has_lane(mask, k) and k != lane) }

  mask & ~(u32(1) << lane)
}
