// A finished fit. The preview and the cue sheet are both made from a Plan, and the only way to get
// one is `approve`, so neither can show a fit that breaks a rule.
import ./cue { Cue, Span, lower_text_is_later }
import ./job { Credit, Job }
import ./notes
import ./screen
import ./sheet { Label }
import ./terms

pub type Plan { pub readonly job: Job, pub readonly cues: List<Cue> }
  // The durations add up to the slot exactly, and each cue starts as the one before it ends.
  claim @cues.sum(cue => cue.frames) == @job.slot
  claim fills_slot(@job, @cues)
  // The cues have all the names, once each, in their given order.
  claim covers_credits(@job, @cues)
  claim every cue in @cues { keeps_rules(@job, cue) }
  claim every cue in @cues { terms.are_kept(@job, cue) }
  claim terms.have_equal_time(@job, @cues)

// Returns none if the cues break a rule.
pub fn approve(job: Job, cues: [Cue]) -> Plan? {
  claim if result is some(plan) { plan.job == job and plan.cues == cues }

  if not fills_slot(job, cues) or not covers_credits(job, cues) { return none }
  if not cues.all(cue => keeps_rules(job, cue)) { return none }
  if not cues.all(cue => terms.are_kept(job, cue)) { return none }
  if not terms.have_equal_time(job, cues) { return none }
  prove every n in 1..=cues.size { cues[..n].sum(cue => cue.frames) == cues[n - 1].end() }
  Plan { job, cues }
}

fn fills_slot(job: Job, cues: [Cue]) -> Bool {
  not cues.is_empty()
    and cues[0].start == 0
    and cues[cues.size - 1].end() == job.slot
    and every i in 1..cues.size { cues[i].start == cues[i - 1].end() }
}

fn covers_credits(job: Job, cues: [Cue]) -> Bool {
  not cues.is_empty()
    and cues[0].sheet.first == 0
    and cues[cues.size - 1].sheet.end() == job.credits.size
    and every i in 1..cues.size { cues[i].sheet.first == cues[i - 1].sheet.end() }
}

fn keeps_rules(job: Job, cue: Cue) -> Bool {
  has_its_names(job, cue)
    and notes.are_right(job.credits[cue.sheet.first..cue.sheet.end()], cue.sheet)
    and is_laid_out(cue)
    and keeps_promises(job, cue)
    and has_its_fade(job, cue)
    and gives_time_to_read(job, cue)
    and is_clear_of_captions(job, cue)
}

fn has_its_names(job: Job, cue: Cue) -> Bool {
  cue.sheet.end() <= job.credits.size
    and every i, name in cue.sheet.names { name.text == job.credits[cue.sheet.first + i].name }
}

fn is_laid_out(cue: Cue) -> Bool {
  names = cue.sheet.names
  cue.window().height() > 0
    and screen.safe_band.holds(cue.window())
    and (names.all(name => name.top >= 0 and name.band().bottom <= cue.sheet.height))
    and (cue.sheet.notes.all(note => note.top >= 0 and note.band().bottom <= cue.sheet.height))
    and names.all(name => name.fits_across())
    and cue.sheet.notes.all(note => note.fits_across())
    and every i in 1..names.size { names[i - 1].is_read_before(names[i]) }
}

// Someone who was promised a card has a still one, with no other name on it.
fn keeps_promises(job: Job, cue: Cue) -> Bool {
  every i in cue.sheet.first..cue.sheet.end() {
    job.credits[i].kind != :solo or (cue.motion is :card(_, _) and cue.sheet.names.size == 1)
  }
}

fn has_its_fade(job: Job, cue: Cue) -> Bool {
  :card(_, fade_frames) = cue.motion else return true
  fade_frames == job.card_fade
}

fn gives_time_to_read(job: Job, cue: Cue) -> Bool {
  cue.between_fades().frames() >= job.frames_to_read(cue.sheet.load())
    and cue.sheet.names.all(name => cue.bright_span(name).frames() >= job.minimum)
}

fn is_clear_of_captions(job: Job, cue: Cue) -> Bool {
  job.captions.all(caption => {
    not caption.overlaps(cue.start, cue.end()) or cue.window().misses(job.area_of(caption))
  })
}

pub fn Plan.credits_in(self, cue: Cue) -> [Credit] {
  @job.credits[cue.sheet.first..cue.sheet.end()]
}

// A cue is called by its headings, or by its first name if it has none.
pub fn Plan.title_of(self, cue: Cue) -> Text {
  headings = cue.sheet.notes.filter(note => note.style != :role).map(note => note.text)
  if headings.is_empty() { cue.sheet.names.first()?.text else "" } else { headings.join(" · ") }
}

// The position of the cue that's on air at this frame.
pub fn Plan.cue_at(self, frame: Int) -> Size {
  require 0 <= frame < @job.slot
  claim result < @cues.size and @cues[result].start <= frame < @cues[result].end()

  for i, cue in @cues {
    if frame < cue.end() { return i }
  }

  panic("the cues fill the slot")
}

// All the text that's on screen at this frame, at its place in the picture.
pub fn Plan.picture(self, frame: Int) -> List<Label> {
  require 0 <= frame < @job.slot

  // No text is ever in the area of a caption that's up, or above or below the safe area.
  claim every label in result {
    screen.safe_band.holds(label.band()) and every caption in @job.captions {
      if caption.is_up_at(frame) { label.band().misses(@job.area_of(caption)) }
    }
  }

  // Nor does any run off its sides.
  claim every label in result { label.fits_across() }

  // No name is missing or dimmed while it's meant to be read.
  spec on_air = @cues[@cue_at(frame)]
  claim every name in on_air.sheet.names {
    if on_air.bright_span(name).start <= frame < on_air.bright_span(name).end {
      any label in result {
        label.text == name.text and on_air.strength(label, frame).is_full()
      }
    }
  }

  // Nor is anything missing that's on the same row as such a name.
  claim every name in on_air.sheet.names {
    if on_air.bright_span(name).start <= frame < on_air.bright_span(name).end {
      every note in on_air.sheet.notes {
        if note.top == name.top and note.style.height == name.style.height {
          are_on_one_row(name.text, note.text, result)
        }
      }
    }
  }

  // A card has all of its text even while it fades.
  claim if on_air.motion is :card(_, _) {
    every set in on_air.sheet.names + on_air.sheet.notes {
      any label in result { label.text == set.text }
    }
  }

  // It has no text but that of the cue that's on air.
  claim every label in result {
    any set in on_air.sheet.names + on_air.sheet.notes { label.text == set.text }
  }

  cue = @cues[@cue_at(frame)]
  (cue.sheet.names + cue.sheet.notes)
    .map(label => cue.placed(label, frame))
    .filter(label => cue.window().holds(label.band()))
}

spec fn are_on_one_row(one: Str, other: Str, picture: [Label]) -> Bool {
  any label in picture {
    label.text == one and any beside in picture { beside.text == other and beside.top == label.top }
  }
}

// The cue that has a credit, and when its name can be read there.
pub data Showing { cue: Size, span: Span }

pub fn Plan.showing(self, credit: Size) -> Showing {
  require credit < @job.credits.size

  // Every name gets its minimum reading time, within the slot.
  claim result.span.frames() >= @job.minimum
  claim 0 <= result.span.start and result.span.end <= @job.slot

  at = @cue_of(credit)
  cue = @cues[at]
  Showing { cue: at, span: cue.bright_span(cue.sheet.names[credit - cue.sheet.first]) }
}

fn Plan.cue_of(self, credit: Size) -> Size {
  require credit < @job.credits.size
  claim result < @cues.size and @cues[result].sheet.first <= credit < @cues[result].sheet.end()

  for i, cue in @cues {
    if credit < cue.sheet.end() { return i }
  }

  panic("the cues have every credit")
}

// The rest of this file states the rules from the side of the people who are credited, in terms of
// what's in the picture.

proof fn cues_are_in_order(plan: Plan, earlier: Size, later: Size) {
  require earlier < later < plan.cues.size
  claim plan.cues[earlier].end() <= plan.cues[later].start
  claim plan.cues[earlier].sheet.end() <= plan.cues[later].sheet.first

  if earlier + 1 < later { cues_are_in_order(plan, earlier + 1, later) }
}

// Cues don't overlap, so each is the one that's on air from its In to its Out.
pub proof fn is_on_air(plan: Plan, at: Size, frame: Int) {
  require at < plan.cues.size and plan.cues[at].start <= frame < plan.cues[at].end()
  claim 0 <= frame < plan.job.slot and plan.cue_at(frame) == at

  spec on_air = plan.cue_at(frame)

  // Whichever of two cues came first would have ended before the other began.
  if at < on_air { cues_are_in_order(plan, at, on_air) }
  if on_air < at { cues_are_in_order(plan, on_air, at) }
}

// Nobody is left out or cut short: each name is at full strength for all of its showing.
pub proof fn every_name_is_seen(plan: Plan, credit: Size, frame: Int) {
  require credit < plan.job.credits.size
  require plan.showing(credit).span.start <= frame < plan.showing(credit).span.end

  claim any label in plan.picture(frame) {
    label.text == plan.job.credits[credit].name
      and plan.cues[plan.cue_at(frame)].strength(label, frame).is_full()
  }

  is_on_air(plan, plan.cue_of(credit), frame)
}

// Nobody's name comes up before that of someone who's listed ahead of them.
pub proof fn names_come_in_order(plan: Plan, ahead: Size, behind: Size) {
  require behind == ahead + 1 and behind < plan.job.credits.size

  claim plan.showing(ahead).span.start <= plan.showing(behind).span.start

  spec (first, second) = (plan.cue_of(ahead), plan.cue_of(behind))
  if first < second { cues_are_in_order(plan, first, second) }
  if first == second {
    spec cue = plan.cues[first]
    spec at = behind - cue.sheet.first
    lower_text_is_later(cue, cue.sheet.names[at - 1], cue.sheet.names[at])
  }
}

// No other name can be read while a promised card is up, fades and all.
pub proof fn promised_cards_are_not_shared(plan: Plan, promised: Size, other: Size) {
  require promised < plan.job.credits.size and other < plan.job.credits.size and other != promised
  require plan.job.credits[promised].kind == :solo

  spec (theirs, others) = (plan.cues[plan.showing(promised).cue], plan.showing(other).span)
  claim others.end <= theirs.start or theirs.end() <= others.start

  spec (card, cue) = (plan.cue_of(promised), plan.cue_of(other))
  if card < cue { cues_are_in_order(plan, card, cue) }
  if cue < card { cues_are_in_order(plan, cue, card) }
}

// A promised card is up for just its person's showing and its fades, and all that while the picture
// has nothing of anybody else's: no name, no role and no heading.
pub proof fn promised_cards_show_nobody_else(plan: Plan, promised: Size, frame: Int) {
  require promised < plan.job.credits.size and plan.job.credits[promised].kind == :solo
  require plan.cues[plan.showing(promised).cue].start <= frame
  require frame < plan.cues[plan.showing(promised).cue].end()

  spec (theirs, card) = (plan.job.credits[promised], plan.cues[plan.showing(promised).cue])
  claim card.motion is :card(_, _)
  claim plan.showing(promised).span.start == card.start + plan.job.card_fade
  claim plan.showing(promised).span.end == card.end() - plan.job.card_fade
  claim every label in plan.picture(frame) {
    label.text == theirs.name or label.text == theirs.heading or label.text == theirs.role
  }

  is_on_air(plan, plan.cue_of(promised), frame)
}

// Whenever a name can be read, its role is in the picture too, on the same row.
pub proof fn roles_are_beside_their_names(plan: Plan, credit: Size, frame: Int) {
  require credit < plan.job.credits.size and not plan.job.credits[credit].role.is_empty()
  require plan.showing(credit).span.start <= frame < plan.showing(credit).span.end

  spec theirs = plan.job.credits[credit]
  claim are_on_one_row(theirs.name, theirs.role, plan.picture(frame))

  is_on_air(plan, plan.cue_of(credit), frame)
  spec cue = plan.cues[plan.cue_of(credit)]
  spec name = cue.sheet.names[credit - cue.sheet.first]
  prove name.text == theirs.name
  prove notes.has_role(theirs, name, cue.sheet.notes)
  prove are_on_one_row(name.text, theirs.role, plan.picture(frame))
}

// Someone with a hold can be read for that time, on a still card.
pub proof fn holds_are_kept(plan: Plan, credit: Size) {
  require credit < plan.job.credits.size

  spec hold = plan.job.terms.get(plan.job.credits[credit].block)?.hold
  spec showing = plan.showing(credit)
  claim if hold is some(:at_least(frames)) { showing.span.frames() >= frames }
  claim if hold is some(:exactly(frames)) { showing.span.frames() == frames }
  claim if hold is not none { plan.cues[showing.cue].motion is :card(_, _) }
}

// Nobody who was promised equal time on a single card can be read for less than another who was.
pub proof fn equal_time_is_kept(plan: Plan, one: Size, other: Size) {
  require one < plan.job.credits.size and other < plan.job.credits.size
  require has_equal_time(plan.job, one) and has_equal_time(plan.job, other)

  claim plan.showing(one).span.frames() == plan.showing(other).span.frames()
  claim plan.cues[plan.showing(one).cue].frames == plan.cues[plan.showing(other).cue].frames
}

spec fn has_equal_time(job: Job, credit: Size) -> Bool {
  job.credits[credit].kind == :solo
    and job.terms.get(job.credits[credit].block)?.has_equal_time == true
}

// A block's first name begins a cue, which comes in on just the frame that was promised.
pub proof fn starts_are_kept(plan: Plan, first: Size, frame: Int) {
  require first < plan.job.credits.size
  require first == 0 or plan.job.credits[first - 1].block != plan.job.credits[first].block
  require plan.job.terms.get(plan.job.credits[first].block)?.starts_at == frame

  spec cue = plan.cues[plan.showing(first).cue]
  claim cue.start == frame and cue.sheet.first == first
}

// A held list's card has nobody from another block, and the list doesn't go on before or after it.
pub proof fn held_lists_have_one_card(plan: Plan, held: Size) {
  require held < plan.job.credits.size and plan.job.credits[held].kind != :solo
  require plan.job.terms.get(plan.job.credits[held].block)?.hold is not none

  spec (credits, sheet) = (plan.job.credits, plan.cues[plan.showing(held).cue].sheet)
  claim every other in sheet.first..sheet.end() { credits[other].block == credits[held].block }
  claim sheet.first == 0 or credits[sheet.first - 1].block != credits[held].block
  claim sheet.end() == credits.size or credits[sheet.end()].block != credits[held].block
}
