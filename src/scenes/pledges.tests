// Pledges' names, references, repeats and corrections.
import server/scenarios { CommandResult, run_command }
import ./setup {
  card_commit, journal_text, merge_commit, run_lines, with_no_store, with_two_donors,
}

test "pledges are named, corrected and repeated, across merges and undos" with scenarios {
  correcting = """
    sam begin
    sam add ada
    sam add ada2
    sam add bo
    sam commit
    vic begin
    vic pledge ada2 25 ref c1
    vic pledge bo 1000 ref c2
    vic pledge bo 5
    sam begin
    sam merge ada2 into ada
    sam commit
    vic commit
    sam begin
    sam amend c2 100
    sam withdraw bo@1
    sam pledge ada 40 ref c3
    sam pledge bo 7
    sam show bo
    sam commit
    sam begin
    sam undo ada2
    sam move c3 to ada2
    sam commit
    sam begin
    sam show ada2
    sam show bo
    sam list
    sam rollback
    """
  correcting_reply = """
    sam: began at version 0
    sam: committed version 1
      added ada
      added ada2
      added bo
    vic: began at version 1
    sam: began at version 1
    sam: committed version 2
      merged ada2 into ada
    vic: committed version 3
      pledged 25.00 under ada2, ref c1, forwarded to ada
      pledged 1000.00 under bo, ref c2
      pledged 5.00 under bo
    sam: began at version 3
    sam: bo has 107.00 in 2 pledges
      pledge c2 of 100.00 under bo, not yet committed
      pledge of 7.00 under bo, not yet committed
    sam: committed version 4
      amended pledge c2 under bo from 1000.00 to 100.00
      withdrew pledge bo@1 of 5.00 under bo
      pledged 40.00 under ada, ref c3
      pledged 7.00 under bo
    sam: began at version 4
    sam: committed version 5
      separated ada2 from ada
      moved pledge c3 of 40.00 from ada to ada2
    sam: began at version 5
    sam: ada2 has 65.00 in 2 pledges
      pledge c1 of 25.00 under ada2, in version 3
      pledge c3 of 40.00 under ada2, in version 5
    sam: bo has 107.00 in 2 pledges
      pledge c2 of 100.00 under bo, in version 4
      pledge bo@2 of 7.00 under bo, in version 4
    sam: 3 donors, 172.00 in 4 pledges
      ada "": 0.00 in 0 pledges
      ada2 "": 65.00 in 2 pledges
      bo "": 107.00 in 2 pledges
    sam: rolled back

    """
  earlier = """
    version 3: bo has 1,005.00 in 2 pledges
      pledge c2 of 1000.00 under bo, in version 3
      pledge bo@1 of 5.00 under bo, in version 3

    """
  repeating = """
    sam begin
    sam merge ada2 into bo
    sam withdraw c1
    sam commit
    vic begin
    vic pledge ada2 25.00 ref c1
    vic pledge bo 1000 ref c2
    vic commit
    vic begin
    vic pledge ada 3 ref c4
    vic pledge ada 3 ref c4
    wes begin
    wes pledge ada 3 ref c4
    wes pledge ada 9 ref c5
    vic commit
    wes commit
    """
  repeating_reply = """
    sam: began at version 5
    sam: committed version 6
      merged ada2 into bo
      withdrew pledge c1 of 25.00 under ada2
    vic: began at version 6
    vic: nothing to commit
      already had pledge c1
      already had pledge c2
    vic: began at version 6
    wes: began at version 6
    vic: committed version 7
      pledged 3.00 under ada, ref c4
      already had pledge c4
    wes: committed version 8
      already had pledge c4
      pledged 9.00 under ada, ref c5

    """
  history = """
    version 1, sam: added ada
    version 2, sam: merged ada2 into ada
    version 3, vic: pledged 25.00 under ada2, ref c1, forwarded to ada
    version 4, sam: pledged 40.00 under ada, ref c3
    version 5, sam: separated ada2 from ada
    version 5, sam: moved pledge c3 of 40.00 from ada to ada2
    version 7, vic: pledged 3.00 under ada, ref c4
    version 8, wes: pledged 9.00 under ada, ref c5
    ada is a live donor

    """
  with_no_store(() => {
    expect run_lines(correcting) == CommandResult { stdout: correcting_reply }
    expect run_command("-s db show bo --at 3") == CommandResult { stdout: earlier }
    expect run_lines(repeating) == CommandResult { stdout: repeating_reply }
    expect run_command("-s db history ada") == CommandResult { stdout: history }
  })
}

test "a correction that clashes is refused alone, and a taken reference refuses all"
    with scenarios {
  clashing = """
    s begin
    s add a
    s add b
    s add c
    s pledge a 10 ref r1
    s pledge a 20 ref r2
    s commit
    t begin
    t amend r1 11
    t move r2 to b
    t pledge b 5 ref r3
    u begin
    u pledge a 10 ref r1
    u withdraw r1
    s begin
    s amend r1 12
    s merge b into c
    s commit
    t commit
    u commit
    s begin
    s show c
    s undo b
    s list
    s rollback
    """
  clashing_reply = """
    s: began at version 0
    s: committed version 1
      added a
      added b
      added c
      pledged 10.00 under a, ref r1
      pledged 20.00 under a, ref r2
    t: began at version 1
    u: began at version 1
    s: began at version 1
    s: committed version 2
      amended pledge r1 under a from 10.00 to 12.00
      merged b into c
    t: committed version 3, with 1 edit refused
      refused to amend pledge r1: pledge r1 was corrected in version 2
      moved pledge r2 of 20.00 from a to b, forwarded to c
      pledged 5.00 under b, ref r3, forwarded to c
    u: commit refused, nothing saved: pledge r1 was corrected in version 2
    s: began at version 3
    s: c has 25.00 in 2 pledges
      also known as b
      pledge r2 of 20.00 under b, in version 3
      pledge r3 of 5.00 under b, in version 3
    s: 3 donors, 37.00 in 3 pledges
      a "": 12.00 in 1 pledge
      b "": 25.00 in 2 pledges
      c "": 0.00 in 0 pledges
    s: rolled back

    """
  mistaken = """
    s begin
    s pledge a 12 ref r1
    s amend a@1 5
    s move r1 to b
    s withdraw r3
    s amend r3 6
    s commit
    t begin
    t pledge a 1
    t pledge a 8 ref r4
    u begin
    u pledge c 8 ref r4
    u commit
    t commit
    """
  mistaken_reply = """
    s: began at version 3
    s: line 2 refused: the reference r1 is taken
    s: line 3 refused: there is no pledge a@1
    s: line 4 refused: b is merged into c
    s: line 6 refused: pledge r3 was withdrawn
    s: commit refused, nothing saved: one of this session's changes was refused
    t: began at version 3
    u: began at version 3
    u: committed version 4
      pledged 8.00 under c, ref r4
    t: commit refused, nothing saved: the reference r4 is taken

    """
  with_no_store(() => {
    expect run_lines(clashing) == CommandResult { exit_code: 1, stdout: clashing_reply }
    expect run_lines(mistaken) == CommandResult { exit_code: 1, stdout: mistaken_reply }
  })
}

test "a script that's run again writes nothing, even if its donor has been merged" with scenarios {
  stdout = "vic: began at version 3\nvic: nothing to commit\n  already had pledge c1\n"
  with_two_donors(() => {
    expect run_lines(card_commit).stdout.ends_with("version 2\n  pledged 5.00 under ada2, ref c1\n")
    expect run_lines(merge_commit).exit_code == 0
    before = journal_text()
    expect run_lines(card_commit) == CommandResult { stdout }
    expect journal_text() == before
  })
}
