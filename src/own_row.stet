// The only ways to State's `progress`. That table is private, so no export can count its rows, ask
// who has one, or compare one with a guess. No role gets past this.
part of state

pub fn State.own_progress(self, user: User) -> Progress {
  claim identical(result, saved_progress(self, user))

  stored = @progress.get(user.id) else return Progress {}
  stored.read(private_rows.read_as(user.id)) else Progress {}
}

pub fn State.save_progress(edit self, user: User, take own: Progress) {
  @progress.put(user.id, Private(user.id, own))
}

// ## For claims

// Until she has saved something, she has no ticks, no favorites and no park.
pub spec fn saved_progress(db: State, user: User) -> Progress {
  row = db.progress.row(user.id) else return Progress {}
  row.read(private_rows.read_as(user.id)) else Progress {}
}

// Her row is now `own`, and nothing else has changed.
pub spec fn saves_only(before: State, after: State, user: User, own: Progress) -> Bool {
  identical(saved_progress(after, user), own)
    and after.progress.differs_only_at(before.progress, user.id)
    and identical(after, State { ..before, progress: after.progress })
}

// They differ only in what other members have ticked, starred or chosen.
pub spec fn differ_only_in_secrets(one: State, other: State, user: User) -> Bool {
  identical(other, State { ..one, progress: other.progress })
    and identical(one.progress.row(user.id), other.progress.row(user.id))
}
