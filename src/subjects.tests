import tasks
import test_tabs { css, role }
import server/scenarios { anonymous }
import ./helpers/accounts { invited, signed_in }
import ./helpers/houses { chief_with_sample }
import ./helpers/requests { add_subject, heading_of, moving, store_coded, subject_coded }
import ./main { play }
import ./pasting

with scenarios

test "a code is taken, whatever its case, width or spaces" {
  play(() => {
    chief = signed_in("chief")
    fiction = add_subject(chief, " F1 ", "　小说")
    expect heading_of(chief, fiction).details.label == Label { code: "F1", name: "小说" }
    for code in ["F1", "f1　", "Ｆ１"] {
      expect add_subject(chief, code, "Again") fails e
        and e.message == "Another subject has that code."
    }
  })
}

test "a subject moves with its branch, but never beneath itself or a deleted subject" {
  play(() => {
    chief = signed_in("chief")
    fiction = add_subject(chief, "F", "Fiction")
    wuxia = add_subject(chief, "F1", "Wuxia", fiction)
    classic = add_subject(chief, "F11", "Classic wuxia", wuxia)
    for parent_id in [copy fiction, classic] {
      expect chief.send(moving(chief, fiction, parent_id)) fails e
        and e.message == "A subject can't be moved beneath itself."
    }

    expect chief.send(moving(chief, wuxia, "gone")) fails e
      and e.message == "That broader subject has been deleted."
    _ = chief.send(moving(chief, wuxia, none))
    expect chief.send(Server.subjects.outline()).map(node => node.depth) == [0, 0, 1]
  })
}

test "of two moves at once that would make a loop, only one is saved" {
  play(() => {
    chiefs = [signed_in("chief"), invited("deputy", :chief).0]
    ids = [add_subject(chiefs[0], "A", "Art"), add_subject(chiefs[0], "B", "Business")]
    moves = [moving(chiefs[0], ids[0], ids[1]), moving(chiefs[1], ids[1], ids[0])]
    replies = simulate(only: [], () => tasks.map_index(2, i => chiefs[i].post_call(moves[i])))
    expect replies.count(reply => reply.status() == 200) == 1
    expect chiefs[0].send(Server.subjects.outline()).map(node => node.depth) == [0, 1]
  })
}

test "a subject isn't deleted while it has narrower ones, or if it has changed since it was seen" {
  play(() => {
    chief = signed_in("chief")
    fiction = heading_of(chief, add_subject(chief, "F", "Fiction"))
    wuxia = heading_of(chief, add_subject(chief, "F1", "Wuxia", fiction.id))
    expect chief.send(Server.subjects.delete(Seen.of(fiction))) fails e
      and e.message == "Move or delete its narrower subjects first."
    _ = chief.send(moving(chief, wuxia.id, none))
    expect chief.send(Server.subjects.delete(Seen.of(wuxia))) fails e
      and e.code == "changed_elsewhere"
    chief.send(Server.subjects.delete(Seen.of(fiction)))
    expect chief.send(Server.subjects.outline()).map(node => node.id) == [wuxia.id]
  })
}

test "a specialist reads the tree but can't change it, and a visitor can't read it" {
  play(() => {
    (chief, (wei, _)) = (signed_in("chief"), invited("wei", :specialist))
    fiction = heading_of(wei, add_subject(chief, "F", "Fiction"))
    expect add_subject(wei, "P", "Poetry") fails e and e.kind is :forbidden
    expect wei.send(moving(wei, fiction.id, none)) fails e and e.kind is :forbidden
    expect wei.send(Server.subjects.delete(Seen.of(fiction))) fails e and e.kind is :forbidden
    expect anonymous().send(Server.subjects.outline()) fails e and e.kind is :signed_out
  })
}

// Rows for D1 and so on, each beneath the one before.
fn chain(levels: Size) -> Text {
  "D1\tDeep" + List.filled_by(levels - 1, at => "\nD{at + 2}\tDeep\t\tD{at + 1}").join("")
}

test "the tree has at most 20 levels, whether a subject is pasted, added or moved" {
  play(() => {
    (chief, too_deep) = (signed_in("chief"), "The tree can have at most 20 levels.")
    expect chief.send(Server.pasting.add_subjects(chain(21))) fails e
      and e.message == "Row 21 is too deep. {too_deep}"
    expect chief.send(Server.subjects.outline()).is_empty()
    expect chief.send(Server.pasting.add_subjects(chain(20))).added == 20
    expect add_subject(chief, "D21", "Deep", subject_coded(chief, "D20")) fails e
      and e.message == too_deep

    e1 = add_subject(chief, "E1", "Essays")
    _ = add_subject(chief, "E2", "Letters", e1)
    expect chief.send(moving(chief, e1, subject_coded(chief, "D19"))) fails e
      and e.message == too_deep
    _ = chief.send(moving(chief, e1, subject_coded(chief, "D18")))
  })
}

// ## Through the page

test "the chief builds a branch, moves a subject and deletes it" with test_tabs {
  play(() => {
    chief = signed_in("chief")
    _ = add_subject(chief, "H", "History")
    tab = chief.open_tab("/subjects")
    tab.click("Add subject")
    tab.type("Code", "h")
    tab.type("Name", "小说")
    tab.type("English name (optional)", "Fiction")
    tab.click("Save")
    expect tab.is_visible("Another subject has that code.") and tab.is_focused("Code")
    tab.type("Code", "F")
    tab.click("Save")

    tab.click("Add narrower")
    tab.type("Code", "F1")
    tab.type("Name", "武侠")
    tab.click("Save")
    expect tab.texts(css(".subject .trail, .subject h2")) == ["Fiction", "武侠"]

    tab.click("Edit subject")
    tab.type("Broader subject", "hist")
    tab.click(role(:option, "H History"))
    tab.click("Save")
    expect tab.texts(css(".subject .trail")) == ["History"]

    tab.click("Delete subject")
    tab.click("Delete")
    expect tab.count(role(:treeitem)) == 2
  })
}

test "a subject's or a category's name that can't be seen is refused" with test_tabs {
  play(() => {
    ann = chief_with_sample()
    (address, opening) = each(
      ("/subjects", "Add subject"),
      ("/stores/{store_coded(ann, "CB")}?tab=categories", "Add category"),
    )

    tab = ann.open_tab(address)
    tab.click(opening)
    tab.type(role(:field, "Code"), "Z")
    tab.type("Name", "\u{200b}")
    tab.click("Save")
    expect tab.is_visible("Enter a name of up to 200 characters.") and tab.is_focused("Name")
  })
}

test "a colleague is offered no way to change the tree" with test_tabs {
  play(() => {
    history = add_subject(signed_in("chief"), "H", "History")
    tab = invited("lan").0.open_tab("/subjects?open={history}")
    expect tab.texts(css(".subject h2")) == ["History"]
    for button in ["Add subject", "Add narrower", "Edit subject", "Delete subject"] {
      expect not tab.is_visible(button)
    }
  })
}

test "clearing the broader subject moves it to the top, and keeps someone else's rename"
    with test_tabs {
  play(() => {
    chief = signed_in("chief")
    wuxia = add_subject(chief, "F1", "Wuxia", add_subject(chief, "F", "Fiction"))
    tab = chief.open_tab("/subjects?open={wuxia}")
    tab.click("Edit subject")
    tab.type("Broader subject", "")
    tab.press("tab")

    seen = heading_of(chief, wuxia).details
    label = Label { code: "F1", name: "武侠" }
    _ = chief.send(Server.subjects.update(wuxia, Edit.of(seen, Details { ..seen, label })))
    tab.click("Save")
    expect tab.value("Name") == "武侠" and heading_of(chief, wuxia).details.parent_id is not none
    tab.click("Save")
    expect heading_of(chief, wuxia).details == Details { label, parent_id: none }
  })
}

test "a chief is told where someone else has moved the subject that they're moving" with test_tabs {
  play(() => {
    (ann, (bo, _)) = (chief_with_sample(), invited("bo", :chief))
    (a22, b2, e3) = (subject_coded(ann, "A22"), subject_coded(ann, "B2"), subject_coded(ann, "E3"))
    (theirs, news) = each(
      (some(e3), "Someone has just moved this subject beneath Chinese opera (E3)."),
      (none, "Someone has just moved this subject to the top of the tree."),
    )

    tab = ann.open_tab("/subjects?open={a22}")
    tab.click("Edit subject")
    tab.type("Broader subject", "B2")
    tab.click(role(:option, "B2 World history"))
    _ = bo.send(moving(bo, a22, theirs))
    tab.click("Save")
    expect heading_of(ann, a22).details.parent_id == theirs and tab.is_visible(news)

    for button in ["Keep mine", "Save"] { tab.click(button) }
    expect heading_of(ann, a22).details.parent_id == b2
  })
}

test "the page gives the limit on levels in its own language" with test_tabs {
  play(() => {
    chief = signed_in("chief")
    _ = chief.send(Server.pasting.add_subjects(chain(20)))
    tab = chief.open_tab("/subjects?lang=zh&open={subject_coded(chief, "D20")}")
    tab.click("添加下级")
    tab.type("代码", "D21")
    tab.type("名称", "深")
    tab.click("保存")
    expect tab.is_visible("主题树最多 20 级。")

    for button in ["取消", "批量粘贴"] { tab.click(button) }
    tab.type("表格内容", "A\t浅\nD21\t深\t\tD20")
    tab.click("保存")
    expect tab.is_visible("第 2 行的层级过深。主题树最多 20 级。")
  })
}
