// Why a request was refused. The client gets "ERR" and the case's name, and nothing has changed.
pub type Refusal =
  | unknown          // There's no such command.
  | malformed        // An argument is missing, misspelled or too long.
  | token            // No desk has that token.
  | ticket           // No story has that ticket.
  | no_such_story    // No story has that reference.
  | not_needed       // No desk needs that answer, or for a clerk, their own desk doesn't.
  | stale            // The request is about something that has since been replaced, or has ended.
  | no_visit         // The request only makes sense during a visit.
  | in_visit         // The clerk already has a caller.
  | busy             // The other side has a check to answer, or is too far behind in reading.
  | wrong_findings   // A DECIDE or an AMEND has to give exactly the findings that are declared.
  | undecided        // The desk has never decided in that story, so there's nothing to amend.
  | in_use           // A clerk is at that desk under a different declaration.
  | no_such_finding  // The desk needs a finding that no desk has declared.
  | finding_needed   // Another desk needs a finding that this one would no longer produce.
  | finding_added    // The desk has already made decisions that lack one of those findings.
  | circular         // The desk would be waiting for its own finding.
  | bad_condition    // A WHEN names something other than a finding that's needed without `?`.
  | try_later        // The relay has no room just now, or this address has made too many tries.
