// Chooses seeds on a core of its own, so that the choice and the reports don't slow each other
// down.
import error
import server/mailbox
import ./budget
import ./handover { Plan }
import ./queries
import ./reading
import ./refusal { Refusal }
import ./terms { BuildName }

pub type Job = seeds(BuildName) | carry(BuildName, earlier: BuildName)
pub type Outcome = seeds(Text) | carry(Plan) | refused(Refusal) | failed(error.Error)

pub locked port Jobs = mailbox.Mailbox<Job, Outcome>

// Returns the reply to SEEDS.
pub fn seeds(name: BuildName) -> Text {
  :seeds(reply) = call(:seeds(name)) else panic("an outcome is of its job's kind")
  reply
}

pub fn plan_carry(name: BuildName, earlier: BuildName) -> Plan {
  :carry(plan) = call(:carry(name, earlier)) else panic("an outcome is of its job's kind")
  plan
}

fn call(take job: Job) -> Outcome {
  outcome = mailbox.call(Jobs, job, is_read_only: true)
  if outcome is :refused(refusal) { fail refusal }
  if outcome is :failed(failure) { fail failure }
  outcome
}

// ## On the chooser's core

// Returns once `Jobs` has been closed.
pub fn run() {
  mailbox.serve_each(Jobs, job => work(job) catch e {
    match e {
      Refusal(refusal) => :refused(refusal)
      error.Error(failure) => :failed(failure)
    }
  })
}

fn work(job: Job) -> Outcome {
  memory = budget.current()
  reading.read_latest(state => match job {
    :seeds(name) => Outcome.seeds(queries.seeds(state, name, memory))
    :carry(name, earlier) => Outcome.carry(handover.plan(state, name, earlier, memory))
  })
}
