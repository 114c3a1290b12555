// What --advice says of the connections, and of who should keep time.
import server/scenarios { write_file }
import /src/main {
  expect_added, expect_report, part, with_no_files, with_rehearsal, write_delays, write_notes,
}

test "advice goes by the real delays, and a duo's one connection costs it all" with scenarios {
  with_rehearsal("dragging_duo", () => {
    write_delays("room.csv", "violin,cello,0 cello,violin,0")
    expect_added(
      "--try room.csv --advice",
      """
        Tried:  delay would add 0.00 ± 0.00 ms to each beat. The tempo would be about 121.1.

        A       B      Round trip  Adds to each beat
        violin  cello       80 ms   18.71 ± 11.68 ms

        Timekeeper  Plays in  Worst lateness
        violin          100%           80 ms
        cello           100%           80 ms

        Keep time: violin, with everyone else following only them.
        """,
    )
  })
}

test "one slow connection singles out neither of its players" with scenarios {
  with_rehearsal("trio_with_one_slow_connection", () => {
    expect_added(
      "--advice",
      """

        A       B      Round trip  Adds to each beat
        viola   cello      130 ms     9.92 ± 6.53 ms
        violin  viola        0 ms     0.00 ± 0.00 ms
        violin  cello        0 ms     0.00 ± 0.00 ms

        Costliest: nobody's connections clearly cost most.

        Timekeeper  Plays in  Worst lateness
        violin          100%           70 ms
        viola           100%          130 ms
        cello           100%          130 ms

        Keep time: violin, with everyone else following only them.
        """,
    )
  })
}

test "the timekeeper is the one who leaves the least lateness, which is rounded half up"
    with scenarios {
  with_no_files(() => {
    players = ["violin1", "violin2", "viola", "cello"]
    write_notes(players.map(player => part(player, [500, 1000, 1500, 2000])).join(""))
    write_delays(
      "delays.csv",
      """
        violin1,violin2,10 violin1,viola,20 violin1,cello,30 violin2,violin1,12 violin2,viola,25
        violin2,cello,32.5 viola,violin1,22 viola,violin2,27 viola,cello,60 cello,violin1,31
        cello,violin2,34 cello,viola,50
        """,
    )
    expect_added(
      "--advice",
      """

        Timekeeper  Plays in  Worst lateness
        violin1         100%           61 ms
        violin2         100%           67 ms
        viola           100%          110 ms
        cello           100%          110 ms

        Keep time: violin1, with everyone else following only them.
        """,
    )
  })
}

test "a timekeeper has to play in three quarters of the beats, over all takes" with scenarios {
  with_no_files(() => {
    for_all = ["violin", "viola", "cello"].map(player => {
      part(player, [500, 1000, 1500, 2000, 2500]) + part(player, [20500, 21000, 21500])
    })

    offbeats = "violin,1.5,0.75 violin,2.5,1.25 viola,6.5,3.25"
    write_notes("{for_all.join("")}{offbeats} cello,6,3 cello,7,3.5 cello,8,4 cello,4,22")
    write_delays(
      "delays.csv",
      """
        violin,viola,10 violin,cello,15 viola,violin,10 viola,cello,20.2 cello,violin,15
        cello,viola,20.2
        """,
    )
    expect_added(
      "--advice",
      """

        Timekeeper  Plays in  Worst lateness
        violin           66%           30 ms
        viola            75%           40 ms
        cello           100%           40 ms

        Keep time: viola, with everyone else following only them.
        """,
    )
  })
}

test "a solo gets no advice, and whoever sits a passage out has no part in its own" with scenarios {
  with_no_files(() => {
    write_notes("""
      viola,1,0.5000 viola,2,1.0000 viola,3,1.5000 viola,4,2.0000 violin,5,2.5000
      violin,6,3.0000 violin,7,3.5000 violin,8,4.0000 cello,8,4.0000 violin,9,4.5000
      cello,9,4.5000 cello,10,5.0000 cello,11,5.5000 cello,12,6.0000
      """)
    write_delays(
      "delays.csv",
      """
        violin,viola,90 violin,cello,20 viola,violin,90 viola,cello,90 cello,violin,30
        cello,viola,90
        """,
    )
    write_delays("wired.csv", "violin,cello,5")
    write_file("marks.csv", "beat,mark,name\n1,passage,Solo\n5,passage,Dialogue\n")
    expect_added(
      "--advice --try wired.csv",
      """
        Tried:  its effect can't be estimated.

        Timekeeper  Plays in  Worst lateness
        violin           62%           50 ms
        cello            62%           50 ms

        Keep time: nobody plays enough.
        """,
      command: "notes.csv delays.csv --marks marks.csv",
    )
  })
}

test "a player who's far from both the others is the costliest" with scenarios {
  with_rehearsal("trio_with_a_distant_cello", () => {
    expect_report("notes.csv delays.csv --advice")
  })
}
