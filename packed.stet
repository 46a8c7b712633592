// A verdict in one byte. A catalog keeps one for each pair of an edition and a notice.
import ./rules { Verdict }

const applies: u8 = 1
const fixed: u8 = 2
const parents_disagree: u8 = 4
const depends_on_policy: u8 = 8
const contested: u8 = 16
const by_latest_marks: u8 = 32
const signed_off: u8 = 64
const fix_in_doubt: u8 = 128

pub type Packed { bits: u8 }

pub fn Packed.new(verdict: Verdict) -> Packed {
  claim result.unpack() == verdict

  bits = bit_if(verdict.status == :applies, applies)
    | bit_if(verdict.status == :fixed, fixed)
    | bit_if(verdict.parents_disagree, parents_disagree)
    | bit_if(verdict.depends_on_policy, depends_on_policy)
    | bit_if(verdict.contested, contested)
    | bit_if(verdict.by_latest_marks, by_latest_marks)
    | bit_if(verdict.signed_off, signed_off)
    | bit_if(verdict.fix_in_doubt, fix_in_doubt)
  Packed { bits }
}

pub fn Packed.unpack(self) -> Verdict {
  Verdict {
    status: if @has(applies) { :applies } else if @has(fixed) { :fixed } else { :absent },
    parents_disagree: @has(parents_disagree),
    depends_on_policy: @has(depends_on_policy),
    contested: @has(contested),
    by_latest_marks: @has(by_latest_marks),
    signed_off: @has(signed_off),
    fix_in_doubt: @has(fix_in_doubt),
  }
}

fn Packed.has(self, bit: u8) -> Bool { (@bits & bit) != 0 }

fn bit_if(is_set: Bool, bit: u8) -> u8 {
  if is_set { bit } else { 0 }
}

test "packing a verdict loses nothing" (verdict: Verdict) {
  expect Packed(verdict).unpack() == verdict
}
