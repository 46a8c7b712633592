// The verdicts that one list of marks gives every edition. checks.stet makes a track from what a
// user gave, and paths.stet explains its verdicts.
import ./lineage { Lineage, Position }
import ./packed { Packed }
import ./rules { Mark, Policy, Verdict, follows_rules, rules_ignore_sign_offs, spread }
import ./sign_offs { covers, has_flag_to_lift }

pub type Track {
  pub readonly marks: Map<Position, Mark>,
  // Claims speak of the verdicts, but only their packed forms are kept.
  pub readonly verdicts: ProofOnly<List<Verdict>>,
  pub readonly packed: List<Packed>,
}
  claim @packed.size == @verdicts.size
  claim every at, verdict in @verdicts { @packed[at].unpack() == verdict }

// Spreads the marks down the lineage, and lifts the flags that the sign-offs at `signed` cover.
pub fn Track.new(
  lineage: Lineage,
  take marks: Map<Position, Mark>,
  policy: Policy,
  signed: [Position],
) -> Track {
  proved require every at, _ in marks { at < lineage.parents.size }
  proved require every at in signed { at < lineage.parents.size }
  claim identical(result.marks, marks) and follows_rules(lineage, marks, policy, result.verdicts)
  claim every at, verdict in result.verdicts {
    verdict.signed_off
      == (has_flag_to_lift(verdict)
        and any start in signed { covers(lineage, marks, result.verdicts, start, at) })
  }

  var verdicts = spread(lineage, marks, policy)
  spec unsigned = verdicts
  sign_offs.lift_flags(lineage, marks, signed, edit verdicts)
  proof rules_ignore_sign_offs(lineage, marks, policy, unsigned, verdicts)
  packed = verdicts.map(verdict => Packed(verdict))
  Track { marks, verdicts: proof_only(verdicts), packed }
}

pub fn Track.verdict(self, at: Position) -> Verdict {
  require at < @packed.size
  claim result == @verdicts[at]

  @packed[at].unpack()
}
