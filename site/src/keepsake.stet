// What he hands over when he admits it with bare hands. Each gives Nell one more remark.
import ./remark { Remark }

pub data Keepsakes { diary: Bool = false, letter: Bool = false }

// These are enough for Nell to say this remark.
pub fn Keepsakes.allow(self, remark: Remark) -> Bool {
  claim result or remark.tone == :keepsake

  match remark {
    :book => @diary
    :envelope => @letter
    else => true
  }
}

pub fn Keepsakes.shared_with(self, other: Keepsakes) -> Keepsakes {
  claim every remark: Remark {
    result.allow(remark) == (@allow(remark) and other.allow(remark))
  }

  Keepsakes { diary: @diary and other.diary, letter: @letter and other.letter }
}
