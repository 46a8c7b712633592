// Decides which notices and workarounds apply to an edition in a branching lineage.

pub module

import ./lineage
import ./refusal

pub type Edition = lineage.Edition
pub type Refusal = refusal.Refusal
