// What the fit made of the last 8 stamps.
//
// A stamp is a surprise unless it's the very next refresh. So every stray is one, and so is the
// good stamp after a stray or a lost one.
import ../proofs/bits { is_subset }
import ./fit { Verdict }

// These have a bit for each stamp, newest lowest.
pub type Recent { pub readonly surprises: u8 = 0, pub readonly strays: u8 = 0 }
  claim is_subset(@strays, @surprises)

pub fn Recent.new() -> Recent { Recent {} }

pub fn Recent.add(edit self, verdict: Verdict) {
  @surprises = (@surprises <<% 1) | u8(verdict is not :next)
  @strays = (@strays <<% 1) | u8(verdict is :stray)
}

pub fn Recent.has_surprise(self) -> Bool { @surprises != 0 }
pub fn Recent.has_only_surprises(self) -> Bool { @surprises == 0xff }
pub fn Recent.ends_with_surprise(self) -> Bool { (@surprises & 1) == 1 }
pub fn Recent.ends_with_two_surprises(self) -> Bool { (@surprises & 0b11) == 0b11 }

pub fn Recent.has_stray(self) -> Bool { @strays != 0 }
pub fn Recent.stray_count(self) -> Int { @strays.count_ones() }
pub fn Recent.ends_with_stray(self) -> Bool { (@strays & 1) == 1 }
