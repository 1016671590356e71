// How much of a credential's readers its keeper is shown. readers.tests has the page's part.
import tasks
import server/backend

// The names and times of the VPN's readers that Kim is shown, and whether that's partial.
fn readers_for_kim(db: State) -> (List<(Text, Moment?)>, Bool) {
  viewer = db.viewer(backend.fake_user("kim"))
  overseen = db.oversight(viewer, "vpn") else panic("she keeps it")
  VisibleReaders { times, is_partial } = overseen.readers(db, viewer)
  (times.map((id, since) => (id, since)), is_partial)
}

test "someone else's holder hides its people, even if the stay began and ended in one moment" {
  var db = sample_with_safe()
  tx = saved_state.fake_tx("kim", Moment.epoch() + 1h)
  db.store_in(tx, "vpn", "safe")
  db.take_out(tx, "vpn", "safe")
  db.retire(saved_state.fake_tx("ann", tx.now), "safe", 1)
  expect db.who_could_have_read("vpn") == ["ann"] and readers_for_kim(db) == ([], true)
}

test "it hides them too if an earlier build saved the stay, and its times don't run forward" {
  var db = sample_with_safe()
  stored_at = Moment.epoch() + 1h
  db.store_in(saved_state.fake_tx("kim", stored_at), "vpn", "safe")
  db.take_out(saved_state.fake_tx("kim", stored_at - each(0s, 30s)), "vpn", "safe")
  for key in db.history.all().keys() {
    _ = db.history.update(key, line => { line.serial = 0 })
  }

  expect readers_for_kim(db) == ([], true)
}

test "finding a keeper's readers takes little memory, whatever has filled the histories" {
  deed: Deed = each(:requested("x".repeat(300)), :stored("other", "safe"))
  var db = sample_with_safe()
  tx = saved_state.fake_tx("kim", Moment.epoch() + 1h)
  db.name_keeper(tx, "safe", "kim")
  db.store_in(tx, "vpn", "safe")
  for _ in 0..20_000 { db.log(tx, "safe", deed) }

  shown = tasks.isolated(limits: tasks.Limits { memory: 1 << 20 }, () => readers_for_kim(db))
  expect shown == ([("ann", some(tx.now))], false)
}
