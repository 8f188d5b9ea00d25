// A clerk who is on the line. None of this is saved. Everything that the clerk is told passes
// through the outbox here, which other modules can't write.
part clerk_specs

import ./desks { Declaration }
import ./facts { Fact, FactValue, Name, Speech }
import ./lines { LineId }
import ./notices { Ending, Output, ToClerk }
import ./refusal { Refusal }
import ./routes
import ./story { Decision, Facts, Findings, Standing, Story }
import ./tickets { Reference }

pub data Visit {
  caller: LineId,
  reference: Reference,
  shown: Facts,
  replaces: Size?,  // The number of the desk's last decision, whose findings the clerk was sent.
  is_last_resort: Bool,  // It began though the desk's decision was only suspended.
}

// A clerk is away until they ask for a caller, so nothing that they meant for one reaches the next.
pub type Duty = away | free | busy(Visit)

pub type Clerk {
  pub readonly desk: Name,
  pub readonly declaration: Declaration,
  pub readonly duty: Duty = :away,
  briefings: Size = 0,  // A decision quotes this count, to show which facts the clerk had read.
  pub readonly outbox: List<ToClerk> = [],
}
  // A clerk is never told a fact that their desk hasn't declared a need for.
  claim every notice in @outbox { is_allowed(notice, @declaration.needs) }

  // A STANDING comes only from `answer_lookup`.
  claim every pub method except [answer_lookup] { adds_no_standing(old @outbox, @outbox) }

pub fn Clerk.new(desk: Name, declaration: Declaration) -> Clerk { Clerk { desk, declaration } }

pub fn Clerk.take_output(edit self) -> Output {
  Output { lines: replace(edit @outbox, []).map(it => it.line()) }
}

pub fn Clerk.become_free(edit self) {
  if @duty is :busy(_) { fail Refusal.in_visit }
  @duty = :free
}

pub fn Clerk.visit(self) -> Visit {
  :busy(visit) = @duty else fail Refusal.no_visit
  visit
}

// Returns false if the caller mustn't come to this desk now.
pub fn Clerk.begin_visit(edit self, caller: LineId, reference: Reference, story: Story) -> Bool {
  claim result
    == (not story.is_done_with(@desk)
      and every fact in @declaration.needs { story.value_of(fact) is not none })
  claim @has_heard_only_what_holds(since: old self, story)
  claim if result {
    @duty is :busy(visit)
      and visit.caller == caller
      and visit.reference == reference
      and visit.is_last_resort == story.is_unchanged_for(@desk)
      and visit.is_due(story, @desk)
      and introduces(@outbox[(old @outbox).size..], visit, story.decisions.get(@desk))
      and @has_new_proceed(since: old self)
  }

  shown = routes.briefing(story, @desk, @declaration.needs) else return false
  replaces = story.decision_number(@desk)
  is_last_resort = story.standing(@desk) is :suspended
  visit = Visit { caller, reference, shown, replaces, is_last_resort }
  @brief(introduction(visit, story.decisions.get(@desk)), visit)
  true
}

// Shows the clerk any of their facts that have just changed, and their desk's findings if those
// have been amended. Returns false if the visit has to end, because the desk can't proceed now, or
// no longer has to.
pub fn Clerk.update_visit(edit self, story: Story) -> Bool {
  claim @has_heard_only_what_holds(since: old self, story)
  claim old @duty is :busy(was)
    and @duty is :busy(visit)
    and visit.continues(was)
    and updates(@outbox[(old @outbox).size..], was, visit, story.decisions.get(@desk))
    and if result { visit.is_due(story, @desk) }

  // If anything changes, the number that the clerk had is no longer good for a decision.
  claim @has_new_proceed(since: old self) or (@briefings == old @briefings and @duty == old @duty)

  // The clerk hears nothing of a correction to a fact that they weren't shown.
  claim if old @duty is :busy(visit)
      and story.decision_number(@desk) == visit.replaces
      and routes.briefing(story, @desk, @declaration.needs) == visit.shown {
    result == (visit.is_last_resort or not story.is_unchanged_for(@desk)) and @outbox == old @outbox
  }

  :busy(was) = copy @duty else panic("the clerk has a caller")
  if story.standing(@desk) is :suspended and not was.is_last_resort { return false }
  shown = routes.briefing(story, @desk, @declaration.needs) else return false
  replaces = story.decision_number(@desk)
  if shown != was.shown or replaces != was.replaces {
    visit = Visit { ..was, shown, replaces }
    @brief(changes(was, visit, story.decisions.get(@desk)), visit)
  }

  true
}

// Sends these notices, and then a new PROCEED.
fn Clerk.brief(edit self, take notices: List<ToClerk>, take visit: Visit) {
  proved require every notice in notices { is_allowed(notice, @declaration.needs) }

  claim every notice in old notices { @outbox[(old @outbox).size..].has(notice) }

  @briefings += 1
  @outbox.append(notices)
  @outbox.push(:proceed(@briefings))
  @duty = :busy(visit)
}

// This and `changes` aren't given the story, so they can't let slip any more of it.
fn introduction(visit: Visit, last_decision: Decision?) -> List<ToClerk> {
  claim introduces(result, visit, last_decision) and keeps_to(result, visit.shown)

  var notices: List<ToClerk> = [:visit(visit.reference)]
  notices.append(earlier_findings(last_decision))
  for fact, value in visit.shown {
    add_fact(edit notices, fact, value, last_decision?.basis.get(fact))
  }

  notices
}

fn changes(was: Visit, visit: Visit, last_decision: Decision?) -> List<ToClerk> {
  claim updates(result, was, visit, last_decision) and keeps_to(result, visit.shown)

  var notices: List<ToClerk> = if visit.replaces == was.replaces {
    []
  } else {
    earlier_findings(last_decision)
  }

  for fact, value in visit.shown {
    if was.shown.get(fact) != value { add_fact(edit notices, fact, value, was.shown.get(fact)) }
  }

  notices
}

fn earlier_findings(last_decision: Decision?) -> List<ToClerk> {
  claim gives_findings(result, last_decision)
    and every notice in result { notice is :earlier(_, _) }

  decision = last_decision else return []
  decision.findings.map((name, value) => ToClerk.earlier(name, value))
}

fn add_fact(edit notices: List<ToClerk>, fact: Fact, value: FactValue, before: FactValue?) {
  if before is some(old_value) and old_value != value { notices.push(:was(fact, old_value)) }
  notices.push(:fact(fact, value))
}

pub fn Clerk.hear(edit self, speech: Speech) { @outbox.push(:said(speech)) }

pub fn Clerk.may_propose(self, name: Name) -> Bool { @declaration.needs.has(:answer(name)) }

// Gives the caller's reply to an answer that this clerk proposed.
pub fn Clerk.report_reply(edit self, name: Name, has_agreed: Bool) {
  require @may_propose(name)

  @outbox.push(if has_agreed { :agreed(name) } else { :declined(name) })
}

// Gives this desk's own decision and whether it counts, as a clerk should ask before acting on it.
pub fn Clerk.answer_lookup(edit self, reference: Reference, story: Story) {
  if story.decisions.get(@desk) is some(decision) {
    @outbox.push(:decision(decision.number, decision.findings))
  }

  @outbox.push(:standing(reference, story.standing(@desk)))
}

pub fn Clerk.end_visit(edit self, ending: Ending) {
  @duty = :away
  @outbox.push(:end(ending))
}

pub fn Clerk.visit_to_decide(self, briefing: Size, findings: Findings) -> Visit {
  // A decision is based on just what the clerk was last shown, and only if they've read it.
  claim if succeeds {
    briefing == @briefings and @duty is :busy(visit) and identical(result, visit)
  }

  visit = @visit()
  if briefing != @briefings { fail Refusal.stale }
  @check_findings(findings)
  visit
}

pub type Amendment = change | repeat

// `saved` is this desk's decision in the story that the AMEND names.
pub fn Clerk.check_amendment(
  self,
  saved: Decision?,
  number: Size,
  findings: Findings,
) -> Amendment {
  @check_findings(findings)
  decision = saved else fail Refusal.undecided

  // A repeat is accepted under any number, so that it's safe to send twice.
  if findings == decision.findings { return :repeat }
  if number != decision.number { fail Refusal.stale }
  :change
}

fn Clerk.check_findings(self, findings: Findings) {
  if Set.of(findings.keys()) != @declaration.finds { fail Refusal.wrong_findings }
}
