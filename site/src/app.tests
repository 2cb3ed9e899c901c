import test_tabs
import ./playing { arrive, journal_with }

test "the page survives being used at random" with test_tabs {
  set_time_limit(300s)
  arrive(journal_with([0, 1, 2])).tab.run_random_steps(40)
}
