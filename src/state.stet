// The relay's tables. Those for who is on the line aren't saved, but they're in the store too, so
// that one change can record an answer and tell everyone it affects, or else do neither.
part state_rules, state_specs

import server/saved_state
import server/store
import ./caller { Caller }
import ./clerk { Clerk }
import ./desks { Declaration, Directory }
import ./expiry
import ./facts { Name, Value }
import ./lines { LineId }
import ./notices { Output, ToCaller }
import ./refusal { Refusal }
import ./story { Facts, only_the_entries_matter, Story }
import ./tickets { Reference }

data File { story: Story, last_used: Moment }

data FileIndexes {
  decided_by: store.Index<Name>,
  finding: store.Index<(Name, Name)>,  // The desk's name, and then the finding's.
  last_used: store.Index<Moment>,
}

FileIndexes is store.Indexes<Reference, File> {
  fn add_keys(edit self, _reference: Reference, file: File) {
    for desk, decision in file.story.decisions {
      @decided_by.add(desk)
      for name, _ in decision.findings { @finding.add((desk, name)) }
    }

    @last_used.add(file.last_used)
  }
}

data CallerIndexes { reference: store.Index<Reference>, queue: store.Index<Name> }

CallerIndexes is store.Indexes<LineId, Caller> {
  fn add_keys(edit self, _line: LineId, caller: Caller) {
    claim every key: Reference {
      @reference.has(key) == ((old @reference).has(key) or caller.has_story(key))
    }

    claim every key: Name {
      @queue.has(key)
        == ((old @queue).has(key) or (caller.place is :waiting(route) and route.ready.has(key)))
    }

    // A story has one line at most, so it's never at two desks at once.
    if caller.place is not :cut_off { @reference.add_unique(caller.reference) }
    if caller.place is :waiting(route) {
      for desk in route.ready { @queue.add(desk) }
    }
  }
}

data ClerkIndexes { desk: store.Index<Name>, free_at: store.Index<Name> }

ClerkIndexes is store.Indexes<LineId, Clerk> {
  fn add_keys(edit self, _line: LineId, clerk: Clerk) {
    @desk.add(clerk.desk)
    if clerk.duty is :free { @free_at.add(clerk.desk) }
  }
}

data Listed {}

pub type State {
  declarations: store.Table<Name, Declaration> = store.Table(),
  files: store.Table<Reference, File, store.InMemory, FileIndexes> = store.Table(),
  listed_desks: store.Table<Name, Listed, store.Unsaved> = store.Table(),
  callers: store.Table<LineId, Caller, store.Unsaved, CallerIndexes> = store.Table(),
  clerks: store.Table<LineId, Clerk, store.Unsaved, ClerkIndexes> = store.Table(),
}

pub State is store.Tables

pub const database = saved_state.Database<State>.new()

pub fn State.new() -> State { State {} }

// Claims in other modules read the tables through these.
pub spec fn State.story_at(self, reference: Reference) -> Story? { @files.row(reference)?.story }

pub spec fn State.last_used(self, reference: Reference) -> Moment? {
  @files.row(reference)?.last_used
}

pub spec fn State.caller_at(self, line: LineId) -> Caller? { @callers.row(line) }
pub spec fn State.clerk_at(self, line: LineId) -> Clerk? { @clerks.row(line) }

// ## Desks

// The desks that have a token. A desk whose token is taken away keeps its declaration and its
// decisions, but no caller is sent there.
pub fn State.roster(self) -> List<Name> {
  claim every desk: Name { result.has(desk) == (@listed_desks.row(desk) is not none) }

  @listed_desks.all().keys()
}

pub fn State.set_roster(edit self, names: [Name]) {
  require @callers.size() == 0  // Their routes would be out of date.

  claim every desk: Name { (@listed_desks.row(desk) is not none) == names.has(desk) }

  @listed_desks.clear()
  for name in names { @listed_desks.put(name, Listed {}) }
}

pub fn State.directory(self) -> Directory {
  claim every story: Story {
    (story.follows(result) and story.is_founded(result)) == follows_table(story, @declarations)
  }

  directory = @declarations.all().to_map()
  prove every desk: Name { identical(directory.get(desk), @declarations.row(desk)) }
  proof only_the_entries_matter(directory)
  directory
}

pub fn State.declare(edit self, desk: Name, declaration: Declaration) {
  desks.check_declaration(@directory(), desk, declaration)

  // A caller whose decision lacks a finding could only get it by returning to an unchanged desk.
  decisions = @files.count_by(it => it.decided_by, desk)
  for name in declaration.finds {
    if @files.count_by(it => it.finding, (desk, name)) < decisions { fail Refusal.finding_added }
  }

  @declarations.put(desk, declaration)
}

// ## Stories

pub fn State.find_story(self, reference: Reference) -> Story? { @files.get(reference)?.story }

pub fn State.story(self, reference: Reference) -> Story {
  @find_story(reference) else panic("a story is kept while its caller is on the line")
}

pub fn State.add_story(edit self, reference: Reference, now: Moment) {
  @files.insert(reference, File { story: Story.new(), last_used: now })
}

pub fn State.save_story(edit self, reference: Reference, story: Story) {
  if not @files.update(reference, file => { file.story = story }) { panic("that story is on file") }
}

pub fn State.mark_used(edit self, reference: Reference, now: Moment) {
  if not @files.update(reference, file => { file.last_used = now }) {
    panic("that story is on file")
  }
}

pub fn State.stories_unused_since(self, cutoff: Moment, limit: Size) -> List<Reference> {
  @files.all_by(it => it.last_used).before(cutoff).limit(limit).keys()
}

pub fn State.remove_story(edit self, reference: Reference, now: Moment) {
  require @files.get(reference) is some(file) and file.last_used <= now - expiry.keep_for

  @files.remove(reference)
}

// ## Callers

pub fn State.add_caller(edit self, line: LineId, take caller: Caller) {
  @callers.insert(line, caller)
}

pub fn State.has_caller(self, line: LineId) -> Bool { @callers.has(line) }

pub fn State.caller(self, line: LineId) -> Caller {
  @callers.get(line) else panic("that line has a caller")
}

pub fn State.edit_caller<R: Owned, E>(
  edit self,
  line: LineId,
  make_edit: fn(edit Caller) -> R fails E,
) -> R {
  var caller = @caller(line)
  value = make_edit(edit caller)
  @callers.put(line, caller)
  value
}

pub fn State.tell_caller(edit self, line: LineId, notice: ToCaller) {
  if not @callers.update(line, caller => caller.tell(notice)) { panic("that line has a caller") }
}

// In the order that they called.
pub fn State.lines_with_stories(self) -> List<LineId> {
  claim every line: LineId { result.has(line) == (@reference_on(line) is not none) }
  claim every i in 0..result.size {
    every j in 0..i { result[j] != result[i] }
  }

  @callers.all().keys().filter(line => @caller(line).place is not :cut_off)
}

pub fn State.first_in_queue(self, desk: Name) -> LineId? {
  claim if result is some(line) { @can_route(line) }

  @callers.all_with_key(it => it.queue, desk).limit(1).keys().first()
}

pub fn State.line_with_story(self, reference: Reference) -> LineId? {
  claim every line: LineId {
    (result == line) == (@caller_at(line) is some(caller) and caller.has_story(reference))
  }

  @callers.find(it => it.reference, reference).map(((line, _)) => line)
}

// ## Clerks

pub fn State.add_clerk(edit self, line: LineId, take clerk: Clerk) { @clerks.insert(line, clerk) }

pub fn State.has_clerk(self, line: LineId) -> Bool { @clerks.has(line) }

pub fn State.clerk(self, line: LineId) -> Clerk {
  @clerks.get(line) else panic("that line has a clerk")
}

pub fn State.edit_clerk<R: Owned, E>(
  edit self,
  line: LineId,
  make_edit: fn(edit Clerk) -> R fails E,
) -> R {
  var clerk = @clerk(line)
  value = make_edit(edit clerk)
  @clerks.put(line, clerk)
  value
}

pub fn State.has_clerk_at(self, desk: Name) -> Bool {
  claim every line: LineId {
    if @clerk_at(line)?.desk == desk { result }
  }

  @clerks.count_by(it => it.desk, desk) > 0
}

pub fn State.free_clerk_at(self, desk: Name) -> LineId? {
  claim if result is some(line) { @clerk_at(line) is some(clerk) and clerk.duty is :free }

  @clerks.all_with_key(it => it.free_at, desk).limit(1).keys().first()
}

// ## Lines of either kind

pub fn State.has_output(self, line: LineId) -> Bool {
  if @has_clerk(line) { return not @clerk(line).outbox.is_empty() }
  not @caller(line).outbox.is_empty()
}

pub fn State.take_output(edit self, line: LineId) -> Output {
  if @has_clerk(line) { return @edit_clerk(line, clerk => clerk.take_output()) }
  @edit_caller(line, caller => caller.take_output())
}

pub fn State.remove_line(edit self, line: LineId) {
  @callers.remove(line)
  @clerks.remove(line)
}
