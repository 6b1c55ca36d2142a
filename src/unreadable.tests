// Originators that can't be read. They get no numbers, are never taken as empty or added again, and
// hold up no other.
import file_details
import io
import server/scenarios { write_file }
import ./helpers {
  acme_file, acme_folder, acme_unreadable, add_acme, already_added, earlier_batch,
  format_1_with_gaps, format_2_with_batches, found_for, listed, numbers_in, on_new_machine,
  read_acme_file, record_reserved, remove_acme_file, run_session, runs_in, send, set_next,
  with_acme, write_acme_file,
}

// ---- A damaged file

test "a damaged file issues nothing, and is left as it is" with scenarios {
  damaged = each(
    "",
    "{format_1_with_gaps[..60]}",
    format_1_with_gaps.replace(`"first":7`, `"first":4`),
    format_1_with_gaps.replace(`"first":7`, `"first":9`),
    format_1_with_gaps.replace(`"size":3`, `"size":6`),
    format_1_with_gaps.replace(`"counter":8`, `"counter":10000000`),
    format_1_with_gaps.replace("12345678", "87654321"),
    format_1_with_gaps.replace("unused", "unusex"),
    format_1_with_gaps.replace("reserved", "reservex"),
    format_1_with_gaps.replace(`"counter":8`, `"counter":8,"next_counter":0`),
    format_1_with_gaps.replace(`"reserved":{"day":"2027-01-07","size":3}`, `"next_counter":2`),
  )
  with_acme(() => {
    write_acme_file(damaged)
    result = run_session("{add_acme}12345678\nsent\n")
    expect result.stdout.contains("12345678  (its file can't be read)")
    expect result.exit_code == 1 and result.stderr.contains("originator.json is damaged")
    expect runs_in(result.stdout).is_empty() and read_acme_file() == damaged
  })
}

test "a file whose kept batches contradict it is damaged" with scenarios {
  (good, bad) = each(
    (`"last":5`, `"last":6`),
    (`"last":8`, `"last":9`),
    (`"last":5}`, `"last":5},{"first":4,"last":4}`),
    (`{"first":3,"last":5}`, ""),
    (`"kept":{"2027-01-07"`, `"kept":{"2027-01-08"`),
    ("b.ach", "a.ach"),
    ("c.ach", "a.ach"),
    ("a.ach", " "),
  )
  with_acme(() => {
    write_acme_file(format_2_with_batches)
    expect record_reserved() == ["123456780000009"]

    damaged = format_2_with_batches.replace(good, bad)
    write_acme_file(damaged)
    result = run_session("12345678\nsent\n")
    expect result.exit_code == 1 and result.stderr.contains("originator.json is damaged")
    expect runs_in(result.stdout).is_empty() and read_acme_file() == damaged
  })
}

// ---- A missing file

test "an originator whose file is gone issues nothing until it's put back" with scenarios {
  with_acme(() => {
    _ = send(250)
    _ = run_session("add\n87654321\nBolt\n")
    io.rename(acme_file, "elsewhere.json")

    result = run_session("{add_acme}87654321\n2\ny\n12345678\n5\ny\n")
    expect runs_in(result.stdout) == ["876543210000001 to 876543210000002"]
    expect result.stdout.contains("12345678  (its file can't be read)")
    expect result.stdout.contains(already_added) and result.exit_code == 1
    expect result.stderr.contains("{acme_file} is missing. Put it back")

    io.rename("elsewhere.json", acme_file)
    expect send(5) == ["123456780000251 to 123456780000255"]
  })
}

test "a file from an earlier version opens, and losing it doesn't free the prefix" with scenarios {
  on_new_machine(() => {
    write_acme_file(
      `{"prefix":"12345678","name":"Acme","counter":1,`
        + `"reserved":{"day":"2027-01-07","size":250},"unused":{}}`
    )
    output = run_session("12345678\nsent\n").stdout
    expect output.contains("{earlier_batch}Recorded 250 numbers as sent.\n")

    remove_acme_file()
    expect run_session(add_acme).stdout.contains(already_added)
    expect read_acme_file() is none
  })
}

test "removing its whole folder starts an originator afresh" with scenarios {
  with_acme(() => {
    _ = send(250)
    io.remove_tree(acme_folder)
    expect not run_session("quit\n").stdout.contains("12345678")
    expect run_session(add_acme).stdout.contains("Added Acme")
    expect send(1, day: 8) == ["123456780000001"]
  })
}

type Loss = deleted | renamed | folder_emptied
type Step = send_one | add_again | lose_file(Loss) | put_back
type Steps = List<Step> where it.size <= 12

fn lose_file(loss: Loss) {
  match loss {
    :deleted => io.remove(acme_file)
    :renamed => io.rename(acme_file, "{acme_file}.bad")
    :folder_emptied => for name in io.list_names(acme_folder) { io.remove("{acme_folder}/{name}") }
  }
}

test "while its folder remains, an originator's numbers never restart" (steps: Steps)
    with scenarios {
  with_acme(() => {
    var issued = List<Int>(), lost: Text? = none
    for step in steps {
      match step {
        :send_one => {
          result = run_session("12345678\n1\ny\n")
          expect result.exit_code == if lost is none { 0 } else { 1 }
          expect numbers_in(result.stdout) == if lost is none { [issued.size + 1] } else { [] }
          issued.extend(numbers_in(result.stdout))
        }
        :add_again => expect run_session(add_acme).stdout.contains(already_added)
        :lose_file(loss) => if lost is none {
          lost = read_acme_file()
          lose_file(loss)
        }
        :put_back => if lost.take() is some(contents) { write_acme_file(contents) }
      }
    }
  })
}

// ---- Closed folders and broken links

fn replace_by_link(path: Path, target: Path) {
  io.remove_tree(path)
  file_details.make_symlink(target, path)
}

type Obstacle =
  | closed_folder
  | list_only_folder
  | closed_file
  | no_file
  | link_out
  | link_loop
  | dead_link

test "an originator that can't be read is marked, and holds up no other" with scenarios {
  obstacle = each(Obstacle.all)
  (folder, file): (Path, Path) = ("data/00000042", "data/00000042/originator.json")
  with_acme(() => {
    _ = run_session("add\n00000042\nBolt\n")
    match obstacle {
      :closed_folder => file_details.chmod(folder, 0o000)
      :list_only_folder => file_details.chmod(folder, 0o600)
      :closed_file => file_details.chmod(file, 0o000)
      :no_file => io.rename(file, "{folder}/notes.txt")
      :link_out => replace_by_link(folder, "/tmp")
      :link_loop => replace_by_link(folder, "00000042")
      :dead_link => replace_by_link(file, "gone")
    }

    expect set_next("000000420004500") == "00000042: its file can't be read."

    result = run_session("12345678\n1\ny\n00000042\n1\ny\n")
    expect result.stdout.contains("00000042  (its file can't be read)")
    expect runs_in(result.stdout) == ["123456780000001"] and result.stdout.contains("Recorded")
    expect result.exit_code == 1 and result.stderr.contains("data/00000042")
  })
}

test "an originator whose link leads nowhere can't be read until it's mended" with scenarios {
  with_acme(() => {
    _ = send(5)
    io.rename(acme_folder, "data/acme")
    file_details.make_symlink("acme", acme_folder)
    io.rename("data/acme", "data/acme2")

    expect listed() == "Batches settling on 2027-01-07:\n{acme_unreadable}"
    expect found_for(["123456780000001"]) == [acme_unreadable]
    expect set_next("123456780000100") == acme_unreadable

    result = run_session("{add_acme}12345678\n1\ny\n")
    expect result.stdout.contains(
      "{already_added}Originator:\n  12345678  (its file can't be read)\n"
    )
    expect result.exit_code == 1 and result.stderr.contains("no such file or folder")
    expect io.list_names("data") == ["12345678", "acme2"]

    io.rename("data/acme2", "data/acme")
    expect send(1) == ["123456780000006"]
  })
}

// The ways that a link in the data folder can lead nowhere.
table DeadEnd  | target: Path {
  gone         | "gone"
  gone_parent  | "gone/acme"
  full_path    | "/here/data/gone"
  outside      | "../gone"
  below_a_file | "notes.txt/acme"
  other_link   | "broken"
  itself       | "12345678"
}

test "however a link leads nowhere, the answers are those for a missing file" with scenarios {
  dead_end = each(DeadEnd.all)
  typed = each(
    "list\n\n",
    "find\n123456780000001\n\n",
    "next\n123456780000100\n",
    add_acme,
    "12345678\n1\ny\n",
  )
  with_acme(() => {
    write_file("data/notes.txt", "x")
    file_details.make_symlink("gone", "data/broken")
    remove_acme_file()
    expected = run_session(typed)

    replace_by_link(acme_folder, dead_end.target)
    (names, target) = (io.list_names("data"), file_details.link_target(acme_folder))
    result = run_session(typed)
    expect result.stdout == expected.stdout and result.exit_code == expected.exit_code
    expect result.exit_code == 0 or result.stderr.contains("data/12345678")
    expect io.list_names("data") == names and file_details.link_target(acme_folder) == target
  })
}

// ---- What find, list and next say

fn lose_acme_after_sending() {
  _ = run_session("12345678\n250\ny\nadd\n87654321\nBolt\n87654321\n2\ny\n")
  io.rename(acme_file, "elsewhere.json")
}

test "find says that an originator can't be read, and goes on" with scenarios {
  with_acme(() => {
    lose_acme_after_sending()
    expect found_for(["123456780000001", "123456780000000", "876543210000002"]) == [
      acme_unreadable,
      acme_unreadable,
      "876543210000002 belongs to Bolt.\n  2027-01-07: entry 2 of 2 in batch 1",
    ]
  })
}

test "an originator that can't be read is in every day's list" (is_damaged: Bool) with scenarios {
  expected = """
    Batches settling on 2027-01-07:
    {acme_unreadable}
    87654321 Bolt: 2 numbers sent
      Batch 1: 2 numbers
        876543210000001 to 876543210000002
    """
  with_acme(() => {
    lose_acme_after_sending()
    if is_damaged {
      write_acme_file(format_2_with_batches.replace("b.ach", "a.ach"))
    }

    expect listed() == expected
    expect listed("2027-01-08") == "Batches settling on 2027-01-08:\n{acme_unreadable}"
  })
}

test "the next number isn't set while the file is missing or damaged" with scenarios {
  replacement: Text? = each(none, "", format_1_with_gaps.replace("12345678", "87654321"))
  with_acme(() => {
    _ = send(250)
    io.rename(acme_file, "elsewhere.json")
    if replacement is some(text) { write_acme_file(text) }
    expect set_next("123456780004500") == acme_unreadable and read_acme_file() == replacement

    io.rename("elsewhere.json", acme_file)
    expect send(1) == ["123456780000251"]
  })
}
