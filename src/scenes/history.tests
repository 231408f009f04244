// The record of edits, and of what changed each score.
import server/scenarios
import ../main { restart, with_server }
import ../model { Model, opening, Step }
import ./helpers/changes { halving, merging, reweighting, settling }
import ./helpers/course { Course }
import ./helpers/replies { column }

with scenarios

type Steps = List<Step> where it.size <= 16

test "the instructor sees which edits changed whose scores" {
  with_server(() => {
    course = Course()
    Course { path, ines, ann, bo } = course
    course.add_items([2, 2, 4])
    _ = course.mark(bo, "sam", [0, 1])
    _ = course.mark(bo, "tia", [1, 2])

    // Only the merge, which is version 4, and the settlement, which is version 6, move a score.
    merge = course.revise(ann, merging([0, 1]))
    expect merge.int_at("scores_changed") == 1
    _ = course.revise(bo, reweighting(3, 5))
    _ = course.revise(ines, settling(3, 3))
    _ = course.revise(ann, halving(3))
    _ = course.mark(ann, "sam", [4], revision: 1)

    expect ines.get("{path}/edits").int_at("results.size") == 7
    moving = ines.get("{path}/edits?changed_scores=true")
    expect moving.int_at("results.size") == 2
    expect moving.int_at("results.0.version") == 4 and moving.int_at("results.1.version") == 6
    expect ines.get("{path}/edits/6/scores").json_at("results")
      == `[{"student":"sam","from":18.00,"to":17.00},{"student":"tia","from":14.00,"to":13.00}]`
    expect ines.get("{path}/edits/7/scores").json_at("results") == "[]"
    expect ines.get("{path}/edits/8/scores").status() == 404

    sam = course.history("sam")
    expect sam.int_at("results.size") == 4
    for at, score in ["16.00", "18.00", "17.00", "19.00"] {
      expect sam.text_at("results.{at}.to") == score
    }

    expect sam.json_at("results.0.marked.marks") == "[0,1]"
    expect sam.text_at("results.1.edited.change.type") == "merge"
    expect sam.text_at("results.2.edited.by") == "ines"
    expect sam.text_at("results.3.from") == "17.00"
    expect course.history("sa").status() == 404
  })
}

test "the edits that moved no score can be listed, up to 500 at a time" {
  with_server(() => {
    course = Course()
    Course { path, ines, ann, .. } = course
    course.add_item(ann, 3)
    _ = course.mark(ann, "sam", [0])
    _ = course.revise(ann, reweighting(0, 4))
    course.add_item(ann, 1)

    expect course.flagged() == ""
    expect column(ines.get("{path}/edits?changed_scores=false"), "results", "version") == "1 3"
    for (limit, status) in [(0, 400), (501, 400), (500, 200)] {
      expect ines.get("{path}/edits?limit={limit}").status() == status
    }
  })
}

test "a marking is on record as it was sent, even if it moves no score" {
  with_server(() => {
    course = Course()
    course.add_items([3])
    _ = course.mark(course.ann, "sam", [0])

    again = course.mark(course.bo, "sam", [0, 0], revision: 1)
    expect again.status() == 200 and again.int_at("revision") == 2
    expect again.json_at("marks") == "[0]" and again.text_at("score") == "17.00"

    sam = course.history("sam")
    expect column(sam, "results", "to") == "17.00 17.00"
    expect sam.text_at("results.1.from") == "17.00" and sam.text_at("results.1.marked.by") == "bo"
    expect sam.json_at("results.1.marked.marks") == "[0,0]"
  })
}

test "a grader lists their own edits, and nobody else's" {
  with_server(() => {
    course = Course()
    Course { path, ines, ann, bo } = course
    for person in [ann, bo, ines, ann, bo] { course.add_item(person, 2) }

    first = bo.get("{path}/edits?limit=1")
    expect first.int_at("results.0.version") == 2
    rest = bo.get("{path}/edits?from={first.text_at("next")}")
    expect rest.int_at("results.size") == 1 and rest.int_at("results.0.version") == 5
    expect bo.get("{path}/edits/2/scores").status() == 403
    expect ines.get("{path}/edits").int_at("results.size") == 5
  })
}

test "the server's scores, flags and history agree with the plain model" (steps: Steps) {
  with_server(() => {
    course = Course()
    Course { path, ines, ann, bo } = course

    // Each student's history is the version of each edit that moved their score, or none for a
    // marking, with the score that it left.
    var plain = Model(), histories = Map<Text, List<(Int?, Int)>>()
    for step in opening + steps {
      match plain.take_step(step) else continue {
        :mark(student, marks) => {
          edit changes = histories.get_or_insert(student, [])
          revision = changes.count(change => change.0 is none)
          expect course.mark(ann, student, marks, revision).status() == 200
          changes.push((none, plain.score(student)))
        }
        :overfill(_) => panic("16 steps are too few to make 100 groups")
        :revise(by, change) => {
          var moved = 0
          for student, edit changes in histories {
            if changes.last()?.1 == plain.score(student) { continue }
            changes.push((plain.version, plain.score(student)))
            moved += 1
          }

          person = if by == "ines" { ines } else if by == "ann" { ann } else { bo }
          expect course.revise(person, change).int_at("scores_changed") == moved
        }
      }
    }

    restart()
    flagged = bo.get("{path}/second-look")
    expect ines.get("{path}/disputes").int_at("items.size") == plain.disputed().size
    for student, changes in histories {
      expect course.submission(student).text_at("score") == "{plain.score(student)}.00"
      expect flagged.body.contains("\"{student}\"") == plain.needs_second_look(student)

      shown = course.history(student)
      expect shown.int_at("results.size") == changes.size
      for at, (version, score) in changes {
        expect shown.text_at("results.{at}.to") == "{score}.00"
        if at > 0 {
          expect shown.text_at("results.{at}.from") == "{changes[at - 1].1}.00"
        }

        if version is some(number) { expect shown.int_at("results.{at}.edited.version") == number }
      }
    }
  })
}
