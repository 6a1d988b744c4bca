// Holds requests up, so that they overlap.
import sql
import tasks
import server/db
import server/scenarios { Reply, wait }
import server/test_db

// This holds up whatever needs the lock, as slow work would.
pub fn hold(lock: sql.Statement, seconds: Int = 1) {
  with db.Pool = db.new_pool(), db.Db = test_db.of_scene() {
    db.transaction_no_retry(tx => {
      for _ in 0..seconds {
        _ = tx.execute_and_count(lock)  // An idle transaction would be ended.
        wait(1s)
      }
    })
  }
}

// A simulation tries many orders, but seldom the worst, in which both requests have read all that
// they need before either writes. Only the club's lock prevents that.
pub type Race = in_any_order | both_read_first

// Sends the requests for turns 0 and 1 at the same time, and returns their statuses.
pub fn Race.run(self, send: concurrent fn(Int) -> Reply) -> List<Int> {
  if self is :in_any_order {
    return simulate(only: [], () => tasks.map_index(2, turn => send(turn).status()))
  }

  (_, statuses) = tasks.all(
    () => hold_writes_until_two_wait(),
    () => {
      wait(100ms)
      tasks.map_index(2, turn => send(turn).status())
    },
  )

  statuses
}

// This lock lets a request read rooms, and stops it when it first changes or links one. The other
// then waits for the club's lock, or without that would read too, and wait here.
fn hold_writes_until_two_wait() {
  with db.Pool = db.new_pool(), db.Db = test_db.of_scene() {
    db.transaction_no_retry(tx => {
      _ = tx.execute_and_count("lock table room in exclusive mode")
      waiting: Sql = """
        select pid from pg_locks join pg_stat_activity using (pid)
        where not granted and datname = current_database()
        """
      wait(1s)
      expect test_db.rows(waiting).size == 2
    })
  }
}
