// The words in which claims speak of the private tables. These read the rows themselves, and call
// none of the code that they judge. They're never built, so they show nothing to anyone.
part of state

// Whether this caller keeps the credential, and `version` is its current one.
pub spec fn State.keeps_version(self, user_id: Str, id: Str, version: Int) -> Bool {
  @credentials.row(id) is some(credential)
    and credential.keeper_id == user_id
    and credential.version == version
    and not credential.is_retired
}

pub spec fn State.person_row(self, person_id: Text) -> Person? { @people.row(person_id) }

pub spec fn State.is_on_team(self, person_id: Text) -> Bool {
  @people.row(person_id) is some(person) and person.left_at is none
}

pub spec fn State.is_leaver(self, person_id: Text) -> Bool {
  @people.row(person_id)?.left_at is not none
}

pub spec fn State.has_invited(self, inviter_id: Text, person_id: Text) -> Bool {
  @invitees.row(person_id) is some(invitee) and invitee.inviter_ids.has(inviter_id)
}

pub spec fn State.has_ended_link(self, person_id: Text) -> Bool {
  @invitees.row(person_id)?.has_ended_link == true
}

pub spec fn State.has_receipt(self, key: ReceiptKey) -> Bool { @receipts.row(key) is not none }

// The key is the credential's id and the person's.
pub spec fn State.need(self, key: (Text, Text)) -> Need? { @needs.row(key) }

// Whether this person was given the version that's in use now.
pub spec fn State.received_current(self, person_id: Text, id: Text) -> Bool {
  @credentials.row(id) is some(credential)
    and not credential.is_retired
    and @receipts.row((id, credential.version, person_id)) is not none
}

// Whether each credential's current version has been received by just those who had it `earlier`.
pub spec fn State.nobody_learns_or_forgets(self, earlier: State) -> Bool {
  every id: Text { @has_same_knowers(earlier, id) }
}

pub spec fn State.has_same_knowers(self, earlier: State, id: Text) -> Bool {
  every person_id: Text {
    @received_current(person_id, id) == earlier.received_current(person_id, id)
  }
}

// The brief's rule: a departed person received its current version.
pub spec fn State.is_exposed(self, id: Text) -> Bool {
  any person_id: Text { @is_leaver(person_id) and @received_current(person_id, id) }
}

pub spec fn State.has_reading(self, key: ReceiptKey) -> Bool { @readings.row(key) is not none }

// Whether this person could have read the version that's in use now.
pub spec fn State.could_read_current(self, person_id: Text, id: Text) -> Bool {
  @credentials.row(id) is some(credential)
    and not credential.is_retired
    and @has_reading((id, credential.version, person_id))
}

pub spec fn State.only_could_read(self, person_id: Text, id: Text) -> Bool {
  @could_read_current(person_id, id) and not @received_current(person_id, id)
}

// The first moment on record at which this person could have read the latest version.
pub spec fn State.readable_since(self, person_id: Text, id: Text) -> Moment? {
  @readings.row((id, (try @credentials.row(id)).version, person_id))?.at
}

// Whether this person received any version of a credential that this keeper keeps.
pub spec fn State.has_received_from(self, person_id: Text, keeper_id: Text) -> Bool {
  any key: ReceiptKey {
    key.2 == person_id and @has_receipt(key) and @credentials.row(key.0)?.keeper_id == keeper_id
  }
}

// It isn't exposed, and a departed person could have read its current version.
pub spec fn State.is_at_risk(self, id: Text) -> Bool {
  any person_id: Text { @puts_at_risk(person_id, id) }
}

pub spec fn State.puts_at_risk(self, person_id: Text, id: Text) -> Bool {
  @is_leaver(person_id) and @could_read_current(person_id, id) and not @is_exposed(id)
}

pub spec fn State.is_stored(self, place: Place) -> Bool { @placements.row(place) is not none }

// Whether this group has all that's stored in its members, or in those of them that aren't retired.
spec fn State.has_its_contents(self, group: Set<Text>, skips_retired: Bool) -> Bool {
  every place: Place {
    if @is_stored(place) and group.has(place.0) {
      group.has(place.1) or (skips_retired and @credentials.row(place.0)?.is_retired == true)
    }
  }
}

// Whether it's the outer credential, or is stored in that at any depth. That's so if no group can
// have the outer one and all of its own contents, and leave this one out.
pub spec fn State.is_within(self, id: Text, outer_id: Text, skips_retired: Bool) -> Bool {
  every group: Set<Text> {
    if group.has(outer_id) and @has_its_contents(group, skips_retired) { group.has(id) }
  }
}

// Whether the credential has been taken out of the holder since either of them was last replaced.
pub spec fn State.has_parted_at_latest(self, place: Place) -> Bool {
  (holder_id, content_id) = place
  @tells_of_taking_out(holder_id, place) and @tells_of_taking_out(content_id, place)
}

// Whether this credential's history has a line for that, during its latest version.
spec fn State.tells_of_taking_out(self, id: Text, place: Place) -> Bool {
  (holder_id, content_id) = place
  any number: Int {
    @history.row((id, number)) is some(line)
      and line.deed == Deed.taken_out(content_id: content_id, holder_id: holder_id)
      and @credentials.row(id)?.version == line.version
  }
}

pub spec fn State.can_open(self, person_id: Text, id: Text) -> Bool {
  @received_current(person_id, id) or @could_read_current(person_id, id)
}

// Whether this is the latest version, and is stored in a holder that this person can open.
spec fn State.is_readable(self, key: ReceiptKey) -> Bool {
  @credentials.row(key.0)?.version == key.1 and any holder_id: Text {
    @is_stored((holder_id, key.0)) and @can_open(key.2, holder_id)
  }
}

// Whether everyone who can open the holder is on record as able to read what's stored there.
spec fn State.has_readings_at(self, place: Place) -> Bool {
  every person_id: Text {
    if @is_stored(place) and @can_open(person_id, place.0) {
      @credentials.row(place.1) is some(content)
        and @has_reading((place.1, content.version, person_id))
    }
  }
}

pub spec fn State.misses_no_reading(self) -> Bool {
  every place: Place { @has_readings_at(place) }
}

// Whether every reading is as it was, apart from new ones of what's now readable.
spec fn State.adds_only_true_readings(self, earlier: State) -> Bool {
  every key: ReceiptKey {
    if earlier.has_reading(key) {
      identical(@readings.row(key), earlier.readings.row(key))
    } else if @has_reading(key) {
      @is_readable(key)
    }
  }
}

// Whether this is a direct holder that has to be replaced before this credential is.
pub spec fn State.comes_first(self, holder_id: Text, id: Text) -> Bool {
  @is_stored((holder_id, id))
    and (@is_exposed(id) or @is_at_risk(id))
    and (@is_exposed(holder_id) or @is_at_risk(holder_id))
}

// Whether the keeper has to tell this person the next version.
pub spec fn State.needs_next_version(self, person_id: Text, id: Text) -> Bool {
  @credentials.row(id) is some(kept)
    and not kept.is_retired
    and person_id != kept.keeper_id
    and @needs.row((id, person_id)) is some(:granted)
    and not @is_leaver(person_id)
}

// They have access, but haven't been told the current version.
pub spec fn State.is_waiting_for(self, person_id: Text, id: Text) -> Bool {
  @needs_next_version(person_id, id) and not @received_current(person_id, id)
}

pub spec fn State.has_open_request(self, person_id: Text, id: Text) -> Bool {
  @credentials.row(id)?.is_retired == false
    and @needs.row((id, person_id)) is some(:requested(_))
    and not @is_leaver(person_id)
}

// Whether the keeper has to replace it, hand it over or answer a request.
pub spec fn State.needs_work(self, id: Text) -> Bool {
  @is_exposed(id) or @is_at_risk(id) or any person_id: Text {
    @is_waiting_for(person_id, id) or @has_open_request(person_id, id)
  }
}

pub spec fn State.listed(self, id: Text) -> Credential? { @credentials.row(id) }

spec fn State.is_in_use(self, id: Text) -> Bool { @credentials.row(id)?.is_retired == false }

pub spec fn State.oversees(self, user_id: Text, is_lead: Bool, id: Str) -> Bool {
  @credentials.row(id) is some(credential) and (is_lead or credential.keeper_id == user_id)
}

pub spec fn State.is_overseer(self, user: User, id: Str) -> Bool {
  @oversees(user.id, user.role >= Role.lead.rank(), id)
}

// What the first line that's been added to a credential's history since `earlier` says was done.
pub spec fn State.deed_since(self, earlier: State, id: Text) -> Deed? {
  @history.row((id, earlier.history.count_in(:under(id))))?.deed
}

// Whether a line with this deed has been added to the end of this credential's history.
pub spec fn State.has_new_line(self, earlier: State, id: Text, deed: Deed) -> Bool {
  any number: Int {
    number == earlier.history.count_in(:under(id))
      and earlier.history.row((id, number)) is none
      and @history.row((id, number))?.deed == deed
  }
}

spec fn State.line_count(self, id: Text) -> Int { @history.count_in(:under(id)) }

pub spec fn State.has_one_new_line(self, earlier: State, id: Text, deed: Deed) -> Bool {
  @line_count(id) == earlier.line_count(id) + 1 and @has_new_line(earlier, id, deed)
}

// Whether each credential whose current version this person had received, or else could have read,
// has gained just one line, with that deed, and no other has gained any.
pub spec fn State.has_logged_where_known(
  self,
  earlier: State,
  person_id: Text,
  if_received: Deed,
  if_read: Deed,
) -> Bool {
  every id: Text {
    if earlier.received_current(person_id, id) {
      @has_one_new_line(earlier, id, if_received)
    } else if earlier.could_read_current(person_id, id) {
      @has_one_new_line(earlier, id, if_read)
    } else {
      @line_count(id) == earlier.line_count(id)
    }
  }
}

// Whether this line of a credential's history is a retirement, and no later one is.
pub spec fn State.is_latest_retirement(self, id: Text, number: Int) -> Bool {
  @history.row((id, number))?.deed is some(:retired) and every later: Int {
    later <= number or @history.row((id, later))?.deed is not some(:retired)
  }
}

// Whether it's retired now, and this person recorded its latest retirement.
pub spec fn State.is_retired_by(self, person_id: Text, id: Text) -> Bool {
  @credentials.row(id)?.is_retired == true and any number: Int {
    @is_latest_retirement(id, number) and @history.row((id, number))?.by_id == person_id
  }
}

// Whether this person has left knowing it, and nobody else has.
pub spec fn State.is_exposed_only_by(self, person_id: Text, id: Text) -> Bool {
  every other_id: Text {
    (@is_leaver(other_id) and @received_current(other_id, id)) == (other_id == person_id)
  }
}

pub spec fn State.is_at_risk_only_from(self, person_id: Text, id: Text) -> Bool {
  every other_id: Text { @puts_at_risk(other_id, id) == (other_id == person_id) }
}

// Whether two States have the same team and catalog, and agree on what this user has of this
// credential. They may differ in any way in their history, and in other people's rows.
pub spec fn State.has_same_open_rows(self, other: State, user_id: Text, id: Text) -> Bool {
  identical(@people, other.people)
    and identical(@credentials, other.credentials)
    and identical(@need((id, user_id)), other.need((id, user_id)))
    and every version: Int {
      @has_receipt((id, version, user_id)) == other.has_receipt((id, version, user_id))
    }
}

pub spec fn State.has_same_placements(self, other: State) -> Bool {
  identical(@placements, other.placements)
}
