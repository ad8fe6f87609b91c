// The trial that a person has asked for. It only reads the map's state, and runs on other cores.
import worker
import ./editor
import ./rules/demand { Period }
import ./rules/opening
import ./rules/outcome { Outcome, Setup }
import ./rules/report { Report }
import ./rules/trial { Trial }
import ./world

pub var is_open = false
var before = opening.layout()
var period = Period.morning

// Each side keeps its last outcome, so a change to one layout doesn't run the other again.
var before_outcome: Outcome? = none
var now_outcome: Outcome? = none

// The browser couldn't load a worker, as may happen if the connection has gone.
pub var has_failed = false

live only = world.demand.only
pub live wanted = Trial { before: @before, now: editor.drawn, period: @period, only: @only }

// This is none from the moment that anything changes, even in the middle of a drag.
pub live current: Report? = if @before_outcome is some(was) and @now_outcome is some(now) {
  Report.on(@wanted, was, now)
} else {
  none
}

live before_setup = @wanted.setup(@before)
live now_setup = @wanted.setup(editor.dropped)

pub fn toggle() {
  @is_open = not @is_open
  if @is_open { @period = world.demand.period }
}

pub fn keep_as_before() { @before = editor.drawn }

pub fn pick(chosen: Period) { @period = chosen }

task run_before {
  run while @is_open
  restart on @before_setup

  if @before_outcome?.setup != @before_setup { @before_outcome = await outcome_of(@before_setup) }
}

task run_now {
  run while @is_open
  restart on @now_setup

  if @now_outcome?.setup != @now_setup { @now_outcome = await outcome_of(@now_setup) }
}

fn outcome_of(take setup: Setup) -> Outcome {
  loop {
    found = await worker.run(() => Outcome.of(setup))
    @has_failed = found is none
    if found is some(outcome) { return outcome }
    await sleep(2s)
  }
}
