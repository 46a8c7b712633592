// A notice and its workarounds, with the verdicts on them all.
import ./checks { checked_track, is_track_of }
import ./faults { is_true_of, is_true_of_sign_offs }
import ./lineage { Lineage, Position }
import ./refusal { Refusal }
import ./rules { Mark, Policy, Verdict, is_flag_due }
import ./sign_offs { follows_sign_offs }
import ./track { Track }

// The marks may come in any order, and at least one has to be `introduced`.
pub data Notice {
  id: Text,
  summary: Text = "",
  marks: List<Mark>,
  workarounds: List<Workaround> = [],
  // The editions where a person has checked the verdict. Each covers itself, and the descendants
  // that have no other marks in their history and agree with it on whether the notice applies. A
  // covered edition is only flagged if its own parents disagree.
  signed_off: List<Text> = [],
}

// With no marks, a workaround applies wherever its notice does. Marks narrow that: it's
// `introduced` where it starts to work, and `fixed` where it stops.
pub data Workaround { id: Text, text: Text = "", marks: List<Mark> = [] }

// A workaround that applies to an edition. One with no marks has its notice's verdict.
pub data Advice { workaround: Text, text: Text, verdict: Verdict }

// A verdict that a person should take a look at. It's on the notice itself if workaround is none.
pub data Flag { notice: Text, workaround: Text? = none, verdict: Verdict }

pub type Entry {
  pub readonly notice: Notice,
  pub readonly track: Track,
  // One for each of the notice's workarounds, which is none if that has no marks.
  pub readonly own_tracks: List<Track?>,
}
  claim @own_tracks.size == @notice.workarounds.size
  claim every index, workaround in @notice.workarounds {
    every earlier in 0..index { @notice.workarounds[earlier].id != workaround.id }
  }
  claim every slot in @own_tracks {
    if slot is some(own) { own.verdicts.size == @track.verdicts.size }
  }

pub fn Entry.new(lineage: Lineage, notice: Notice, policy: Policy) -> Entry fails Refusal {
  claim never panics
  claim if succeeds { result.notice == notice and result.is_for(lineage, policy) }
  claim if succeeds {
    every refusal: Refusal { not is_true_of_notice(refusal, lineage, notice) }
  }

  claim if fails refusal { is_true_of_notice(refusal, lineage, notice) }

  track = checked_track(lineage, notice.marks, policy, notice.signed_off) catch fault {
    fail :bad_notice(notice.id, fault)
  }

  var own_tracks = List<Track?>(), ids = Set<Str>()
  for done, workaround in notice.workarounds {
    invariant every id in ids {
      any earlier in 0..done { notice.workarounds[earlier].id == id }
    }

    // Keep this step for callers: see "Changing the package" in README.md.
    invariant own_tracks.size == done and every index, slot in own_tracks {
      is_own_track(slot, lineage, notice.workarounds[index], policy)
    }

    if ids.has(workaround.id) { fail :duplicate_workaround(notice.id, workaround.id) }
    ids.add(workaround.id)
    if workaround.marks.is_empty() {
      own_tracks.push(none)
      continue
    }

    own_tracks.push(checked_track(lineage, workaround.marks, policy, signed_off: []) catch fault {
      fail :bad_workaround(notice.id, workaround.id, fault)
    })
  }

  Entry { notice, track, own_tracks }
}

// Returns the track that decides the workaround at this index, wherever the notice applies.
pub fn Entry.workaround_track(self, index: Size) -> read Track {
  require index < @own_tracks.size

  if @own_tracks[index] is some(own) { own } else { @track }
}

// Returns the workarounds that work at an edition, which only matter if the notice applies there.
pub fn Entry.advice(self, at: Position) -> List<Advice> {
  proved require at < @track.verdicts.size
  claim result == @due_advice(at)

  var found = List<Advice>()
  for index, workaround in @notice.workarounds {
    verdict = @workaround_track(index).verdict(at)
    if verdict.applies() {
      found.push(Advice { workaround: workaround.id, text: workaround.text, verdict })
    }
  }

  found
}

// Returns the notice's flag at an edition, if it has one, and if it applies, its workarounds'
// flags.
pub fn Entry.flags(self, at: Position) -> List<Flag> {
  proved require at < @track.verdicts.size
  claim result == @due_flags(at)

  var found = List<Flag>()
  verdict = @track.verdict(at)
  if verdict.is_flagged() { found.push(Flag { notice: @notice.id, verdict }) }
  if not verdict.applies() { return found }
  for index, workaround in @notice.workarounds {
    if @own_tracks[index] is some(own) and own.verdict(at).is_flagged() {
      found.push(Flag { notice: @notice.id, workaround: workaround.id, verdict: own.verdict(at) })
    }
  }

  found
}

// Whether a refusal's words are true of this notice.
pub spec fn is_true_of_notice(refusal: Refusal, lineage: Lineage, notice: Notice) -> Bool {
  match refusal {
    :bad_notice(id, fault) => id == notice.id
      and (is_true_of(fault, lineage, notice.marks)
        or is_true_of_sign_offs(fault, lineage, notice.signed_off))
    :duplicate_workaround(id, repeated) => id == notice.id
      and any index, workaround in notice.workarounds {
        workaround.id == repeated
          and any earlier in 0..index { notice.workarounds[earlier].id == repeated }
      }
    :bad_workaround(id, bad, fault) => id == notice.id and any workaround in notice.workarounds {
      workaround.id == bad
        and workaround.marks.size > 0
        and is_true_of(fault, lineage, workaround.marks)
    }
    else => false
  }
}

// Whether each track is what the rules make of its marks, and only the notice's is signed off.
pub spec fn Entry.is_for(self, lineage: Lineage, policy: Policy) -> Bool {
  if not follows_sign_offs(lineage, @track.marks, @notice.signed_off, @track.verdicts) {
    return false
  }

  is_track_of(@track, lineage, @notice.marks, policy)
    and every index, workaround in @notice.workarounds {
      is_own_track(@own_tracks[index], lineage, workaround, policy)
    }
}

spec fn is_own_track(
  slot: Track?,
  lineage: Lineage,
  workaround: Workaround,
  policy: Policy,
) -> Bool {
  match slot {
    some(own) => workaround.marks.size > 0
      and is_track_of(own, lineage, workaround.marks, policy)
      and every verdict in own.verdicts { not verdict.signed_off }
    none => workaround.marks.is_empty()
  }
}

// The track that a workaround goes by: its own if it has marks, and otherwise its notice's.
pub spec fn Entry.due_track(self, index: Size) -> Track { @own_tracks[index] else @track }

// Each workaround that applies to the edition, once, in the order that they were given.
pub spec fn Entry.due_advice(self, at: Position) -> [Advice] {
  range_list(0, @own_tracks.size)
    .filter(index => @due_track(index).verdicts[at].status == :applies)
    .map(index => Advice {
      workaround: @notice.workarounds[index].id,
      text: @notice.workarounds[index].text,
      verdict: @due_track(index).verdicts[at],
    })
}

// No other workaround has the same id, so this one's own verdict says whether that id is advised.
pub proof fn Entry.advice_is_due_where_it_works(self, index: Size, at: Position) {
  require index < @own_tracks.size and at < @track.verdicts.size
  claim (@due_track(index).verdicts[at].status == :applies)
    == any advice in @due_advice(at) { advice.workaround == @notice.workarounds[index].id }

  // Keep this step for callers: see "Changing the package" in README.md.
  spec indexes = range_list(0, @own_tracks.size)
  spec kept = indexes.filter(other => @due_track(other).verdicts[at].status == :applies)
  prove indexes[index] == index
  prove kept.has(index) == (@due_track(index).verdicts[at].status == :applies)
  if kept.find(index) is some(place) {
    prove @due_advice(at)[place].workaround == @notice.workarounds[index].id
  }
}

// The notice's flag and then, if it applies, those of the workarounds that have marks.
pub spec fn Entry.due_flags(self, at: Position) -> [Flag] {
  verdict = @track.verdicts[at]
  own: [Flag] = if is_flag_due(verdict) { [Flag { notice: @notice.id, verdict }] } else { [] }
  if verdict.status != :applies { return own }
  own
    + range_list(0, @own_tracks.size)
      .filter(index => @own_tracks[index] is some(marked) and is_flag_due(marked.verdicts[at]))
      .map(index => Flag {
        notice: @notice.id,
        workaround: @notice.workarounds[index].id,
        verdict: @due_track(index).verdicts[at],
      })
}
