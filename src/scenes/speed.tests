// The trips and the reads that a change takes, with a year of plans.
import server/db
import server/scenarios { set_peer }
import server/test_db
import ../main { with_server }
import ./helpers {
  coordinator, endless, every_request, listed_channels, listed_ids, must_close, plan_a_year_on_7100,
  station,
}

with main

// A write that keeps conflicting only gets to run alone if it takes under 2 s, which is 40 of these
// trips. So no route may make a trip for each plan.
test "with a year of plans in a database that's 50 ms away, every route answers within 2 s" {
  set_time_limit(2m)
  with_server(() => {
    plan_a_year_on_7100()
    set_peer("sql", :slow(50ms))
    expect must_close(endless(3600)) == 1
    for client in [coordinator(), station()] {
      for (method, path, body) in every_request() {
        began = Clock.monotonic()
        expect client.call(method, path, body).status() < 500
        expect Clock.monotonic() - began < 2s
      }
    }

    expect listed_channels() == "[4000]" and listed_ids() == [2]
  })
}

fn reads_of_channels(edit tx: db.Tx) -> Int {
  tx.one<Int>("select seq_scan + idx_scan from pg_stat_xact_user_tables where relname = 'channel'")
    else panic("there's no table of channels")
}

// A lookup for each hour can take seconds in all. It has to pass the channels that were just
// deleted, and Postgres reads the whole table each time if it remembers that as small.
test "the database checks a year of plans with one read of the channels" {
  with_server(() => with db.Pool = db.new_pool(), db.Db = test_db.of_scene() {
    plan_a_year_on_7100()
    reads = db.transaction(tx => {
      earlier = reads_of_channels(edit tx)
      expect tx.one<Int>("select count(*) from stale_hour") == 0
      reads_of_channels(edit tx) - earlier
    })

    expect reads == 1
  })
}

test "the database checks a change of channels and all of its plans together" {
  with_server(() => with db.Pool = db.new_pool(), db.Db = test_db.of_scene() {
    plan_a_year_on_7100()
    reads = db.transaction(tx => {
      tx.execute("insert into channel values (1000)")
      tx.execute("""
        with removed as (delete from plan_hour returning *) insert into plan_hour select * from removed
        """)
      earlier = reads_of_channels(edit tx)
      tx.execute("set constraints all immediate")
      reads_of_channels(edit tx) - earlier
    })

    expect reads == 1
  })
}
