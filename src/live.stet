// Keeps the map up to date with the stored measurements and checks.
//
// The map isn't saved, since those determine it. One task redraws it on a helper thread, so uploads
// never wait for that, and a burst of them shares one drawing.
import codec
import cores
import tasks
import ./compass { Checks }
import ./facts
import ./feed { Feed, RunId }
import ./measurement { Measurement }
import ./site { Site }
import ./state { database, State }

const retry_delay = 10s

// `revision` is that of the State which the feed's last version was drawn from.
pub data Edition { revision: Size, feed: Frozen<Feed> }

pub type Board { edition: Edition? = none }
pub shared port Latest = Board { get, publish }
pub const published = tasks.Notify.new()

pub fn Board.new() -> Board { Board {} }

// Returns none until the first map has been drawn.
pub fn Board.get(self) -> Edition? { @edition }

fn Board.publish(edit self, take edition: Edition) {
  @edition = edition
  published.wake_all()
}

pub fn includes(revision: Size) -> Bool {
  Latest.get() is some(edition) and edition.revision >= revision
}

// Work takes no time in a simulation, so this is a port, which a test can make slow.
pub port Drafter {
  draw(
    previous: Frozen<Feed>,
    site: Site,
    measurements: [Measurement],
    checks: Checks,
  ) within forever -> drawn(Frozen<Feed>)
    claim if result is :drawn(feed) { feed.follows(previous) }
}

pub data HelperThread {}
default Drafter = HelperThread {}

pub HelperThread is Drafter {
  fn draw(
    self,
    previous: Frozen<Feed>,
    site: Site,
    measurements: [Measurement],
    checks: Checks,
  ) -> Drafter.draw {
    claim if result is :drawn(drawn) and facts.about(site, measurements, checks) returns expected {
      every subject: Text { drawn.fact(subject) == expected.get(subject) }
    }

    feed = cores.compute(() => Frozen.of(previous.next(facts.about(site, measurements, checks))))
    :drawn(feed else return :canceled)
  }
}

// Runs until it's canceled.
pub fn keep_drawing(site: Site) {
  run_id = RunId(codec.hex(Random.bytes(8)))
  while not tasks.is_canceled() {
    revision = database.state().revision
    if includes(revision) {
      wait_for_upload(revision)
      continue
    }

    // If this runs out of memory, crews must still be able to drop whatever caused that.
    tasks.isolated(() => redraw(site, run_id)) catch reason {
      Log.line("can't draw the map: {reason}")
      _ = tasks.sleep(retry_delay)
    }
  }
}

fn redraw(site: Site, run_id: RunId) {
  // **Freshness.** An edition has the revision of the very data that it's drawn from.
  claim State.snapshot.calls.size <= 1
  claim before Drafter.draw(_, its_site, measurements, checks) {
    identical(its_site, site)
      and last State.snapshot returned taken
      and measurements == taken.measurements
      and identical(checks, taken.checks)
  }

  claim before Latest.publish(edition) {
    last State.snapshot returned taken
      and edition.revision == taken.revision
      and last Drafter.draw returned outcome
      and outcome is :drawn(drawn)
      and identical(edition.feed, drawn)
  }

  // Handhelds can catch up with it from the one that it replaces.
  claim before Latest.publish(edition) {
    last Latest.get returned latest and if latest is some(it) { edition.feed.follows(it.feed) }
  }

  saved = database.state().snapshot()
  previous = Latest.get()?.feed else Frozen.of(Feed(run_id))
  :drawn(feed) = Drafter.draw(previous, site, saved.measurements, saved.checks) else return
  Latest.publish(Edition { revision: saved.revision, feed })
}

fn wait_for_upload(revision: Size) {
  watch = database.watch(state => state.revision != revision) catch e {
    Log.line("can't watch for uploads: {e}")
    _ = tasks.sleep(retry_delay)
    return
  }

  _ = watch.key.wait_until(forever, () => watch.is_due())
}
