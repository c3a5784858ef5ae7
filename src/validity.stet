// What's true of the stored data after every change. `State.rules` has each change prove it.
part of state

pub spec fn State.is_valid(self) -> Bool {
  @has_distinct_builds() and every build: BuildId {
    @dropped.row(build) is not none or @has_full_shortlist(build)
  }
}

// No two names share a build, a build that has a name isn't being swept away, and the id that the
// next build will get has never been used.
spec fn State.has_distinct_builds(self) -> Bool {
  (every name: BuildName, other: BuildName {
    if @builds.row(name) is some(build) and @builds.row(other) == build { name == other }
  })
    and (every name: BuildName {
      if @builds.row(name) is some(build) {
        Int(build) < @builds_ever and @dropped.row(build) is none
      }
    })
    and every build: BuildId { @dropped.row(build) is none or Int(build) < @builds_ever }
}

// Whatever any of the build's runs reached has a leader, and each leader reaches its checkpoint.
pub spec fn State.has_full_shortlist(self, build: BuildId) -> Bool {
  every checkpoint: Checkpoint {
    match @shortlist.leaders.row((build, checkpoint)) {
      some(leader) => @run_reaches(build, leader.run, checkpoint)
      none => every id: RunId { not @run_reaches(build, id, checkpoint) }
    }
  }
}
