// Turns water sample histories into shellfish harvest boundaries. NOTES.md lists the rules that
// must always hold, and README.md says what checks each.

import cores
import error
import settings
import system
import server/auth
import server/config
import server/http
import server/jobs
import server/members
import server/rules
import server/saved_state
import server/saved_state_disk
import ./boundaries
import ./chart { Chart }
import ./roles
import ./routes/accounts
import ./routes/bays
import ./routes/emergencies
import ./routes/maps
import ./routes/reviews
import ./routes/samples
import ./routes/staff
import ./state { database }

fn add_routes(edit router: http.Router<Text>) {
  accounts.add_routes(edit router)
  staff.add_routes(edit router)

  // A change to a bay judges its waiting emergencies, and a voiding may bring back any number of
  // them. The usual limit on a request's time would then refuse changes that close water.
  router.with(http.Options { cpu: 20s }, group => {
    bays.add_routes(edit group)
    samples.add_routes(edit group)
    emergencies.add_routes(edit group)
    reviews.add_routes(edit group)
  })

  maps.add_routes(edit router)
  router.background(() => {
    jobs.when_due(database, state => state.charts.times(it => it.stale), boundaries.age)
  })

  router.background(follow_clock_back)
  router.health("/healthz", () => true)
}

fn sign_in(request: http.SignInRequest) -> auth.SignIn<Text> {
  members.identify_caller(request, database.members())
}

// An earlier build kept every review's map in memory, and may have left no room for a count.
fn file_old_reviews() {
  for key in database.state().reviews.all_by(it => it.unfiled).keys() {
    database.change(rules.no_caller(), (state, tx) => {
      tx.allow_when_full()
      state.save_review(key, error.found(state.reviews.get(key)))
    }) catch e {
      Log.line("couldn't file the old reviews, which stay in memory until the next start: {e}")
      return
    }
  }
}

// Catches up each bay whose chart is due for it.
fn catch_up_bays(is_due: fn(Chart) -> Bool) {
  state = database.state()
  for bay in state.charts.all().keys().filter(bay => state.charts.read(bay, is_due) == true) {
    database.change(rules.no_caller(), (current, tx) => {
      boundaries.catch_up(edit current, edit tx, bay)
    }) catch e {
      // The map that's read is right even so, and a job will try again.
      Log.line("couldn't bring a bay up to date: {e}")
    }
  }
}

// `jobs.when_due` only follows the clock forward.
fn follow_clock_back() {
  while Timer.sleep(1s) is :woke {
    now = Clock.now()
    catch_up_bays(chart => chart.is_ahead_of(now))
  }
}

fn main() {
  system.private_file_modes()  // so that this machine's other users can't read what it saves
  host = settings.host("HOST") else "127.0.0.1"
  port = settings.port("PORT") else 8080
  http_config = http.Config { max_body: 262_144, staff_role: roles.admin_level }

  // Check the settings first, since opening the data may upgrade it, and that can't be undone.
  http_config.validate(host)
  with saved_state.Store = saved_state_disk.open(database) {
    staff.install_administrator()

    // After a long outage there are more days to redraw than one request has time for, so this
    // comes before any is served.
    saved_state_disk.run_engine(() => {
      file_old_reviews()
      now = Clock.now()
      catch_up_bays(chart => not chart.is_current(now))
    })

    cores.each(config.core_count(port), _ => {
      http.serve(
        host,
        port,
        http_config,
        sign_in,
        http.coded_errors,
        add_routes,
        store: database.upkeep(),
      )
    })
  }
}
