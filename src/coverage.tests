import test_tabs { css }
import server/backend { fake_user }
import server/scenarios { TestClient }
import ./helpers/accounts { signed_in }
import ./helpers/houses { chief_with_sample, new_house }
import ./helpers/pages { card, category_search, pick }
import ./helpers/requests { add_category, add_store }
import ./main { play }
import ./model { Plan, all_subjects, store_ids }
import ./pasting

fn is_in_branch(plan: Plan, subject: Int, top_id: Str) -> Bool {
  "{subject}" == top_id
    or (plan.parent(subject) is some(parent) and is_in_branch(plan, parent, top_id))
}

fn is_in_gap(plan: Plan, subject: Int, gap: Gap) -> Bool {
  if gap.is_whole_branch {
    is_in_branch(plan, subject, gap.subject_id)
  } else {
    "{subject}" == gap.subject_id
  }
}

fn coverage_of(plan: Plan, at: Int) -> Coverage {
  copy by_store(fake_user("lan"), plan.saved())[at].coverage
}

// The pages are small, so that there are several.
fn gaps_of(plan: Plan, at: Int) -> List<Gap> {
  var gaps = List<Gap>()
  for page in 1..=3 {
    shown = gap_page(fake_user("lan"), plan.saved(), store_ids[at], Query { page, page_size: 3 })
    if gaps.size < shown.total { gaps.append(shown.rows.map(row => row.gap)) }
  }

  gaps
}

fn gets_nothing(plan: Plan, at: Int, subject: Int) -> Bool {
  plan.expected(at, subject).source is none
}

test "a subject that gets nothing is in exactly one gap, and no other is in any" (plan: Plan) {
  for at in 0..2 {
    (coverage, gaps) = (coverage_of(plan, at), gaps_of(plan, at))
    for subject in all_subjects {
      gap_count = gaps.count(gap => is_in_gap(plan, subject, gap))
      expect gap_count == if gets_nothing(plan, at, subject) { 1 } else { 0 }
    }

    for gap in gaps {
      expect gap.size == all_subjects.count(it => is_in_gap(plan, it, gap))
    }

    expect coverage.exact == all_subjects.count(it => plan.expected(at, it).source == it)
    expect coverage.unmapped == gaps.sum(gap => gap.size)
    expect coverage.exact + coverage.borrowed + coverage.unmapped == 8

    store = plan.stores[at]
    expect coverage.with_retired
      == all_subjects.count(it => store.links.any(link => link.0 == it and store.retired[link.1]))
  }
}

test "a branch in which nothing is mapped is one gap, and not several headings" (plan: Plan) {
  for at in 0..2 {
    for gap in gaps_of(plan, at) {
      branch = all_subjects.filter(it => is_in_branch(plan, it, gap.subject_id))
      expect gap.is_whole_branch == branch.all(it => gets_nothing(plan, at, it))
    }
  }
}

// ## Through the page

test "the sample's gaps and figures are those worked out by hand" with scenarios, test_tabs {
  play(() => {
    tab = chief_with_sample().open_tab("/gaps")
    expect card(tab, "Green Bamboo", ".gap strong, .gap .badge").chunks(2).map(it => it.join(": "))
      == [
        "Literature: This heading only",
        "Art: This heading only",
        "Chinese opera: Whole branch of 3",
        "Living: This heading only",
        "Food and drink: This heading only",
        "Sichuan cooking: 1 subject",
        "Travel: 1 subject",
      ]

    expect card(tab, "Green Bamboo", ".gap .trail")
      == ["Art", "Living", "Living › Food and drink", "Living"]

    tab.visit("/stores")
    expect card(tab, "Green Bamboo", ".legend a") == ["11 exact", "16 borrowed", "9 unmapped"]
    expect tab.attribute(css("[aria-label='Green Bamboo'] .bar .danger"), "style")
      == "flex-grow: 9;"
    expect card(tab, "Inkwell Reader", ".legend a") == ["5 exact", "9 borrowed", "22 unmapped"]
    expect card(tab, "Inkwell Reader", ".needs-review") == ["2 mappings have a retired category"]
    tab.click(css("[aria-label='Inkwell Reader'] .needs-review"))
    expect tab.texts(css("tbody a")) == ["Hard science fiction", "Artificial intelligence"]
  })
}

test "a specialist closes a gap in their own store" with scenarios, test_tabs {
  play(() => {
    tab = new_house().wei.open_tab("/gaps")
    expect tab.texts(css("article h2")) == ["JD", "Dangdang"]
    expect not tab.is_visible("Map Fiction in Dangdang")
    tab.click("Map Fiction in JD")
    pick(tab, category_search, "Novels")
    tab.click("Save")
    expect card(tab, "JD", ".gap, .alert") == ["Every subject gets a category here."]
    expect card(tab, "Dangdang", ".gap .badge") == ["Whole branch of 2"]
  })
}

test "an empty tree isn't called covered" with scenarios, test_tabs {
  play(() => {
    chief = signed_in("chief")
    expect chief.open_tab("/gaps").is_visible("There are no stores yet.")
    _ = add_store(chief, "JD")
    expect card(chief.open_tab("/gaps"), "JD", ".alert") == ["There are no subjects yet."]
  })
}

// ## Many gaps

// Each of these subjects is at the top, and so is a gap of its own.
fn add_gaps(chief: TestClient, from: Int, count: Size) {
  rows = List.filled_by(count, at => "{(from + at).zero_pad(4)}\t主题\tSubject {from + at}")
  _ = chief.send(Server.pasting.add_subjects(rows.join("\n")))
}

fn bytes_to_open(chief: TestClient, address: Str) -> Int {
  tab = chief.open_tab("/account")
  earlier = tab.received_text().size
  tab.visit(address)
  loaded = tab.received_text().size - earlier
  tab.close()
  loaded
}

test "a screen about the stores loads no more when there are ten times as many gaps"
    with scenarios, test_tabs {
  set_time_limit(2m)
  play(() => {
    chief = signed_in("chief")
    store = add_store(chief, "JD")
    address = each("/stores", "/gaps", "/stores/{store}", "/stores/{store}?tab=books")
    add_gaps(chief, 0, 100)
    with_few = bytes_to_open(chief, address)
    add_gaps(chief, 100, 900)
    expect bytes_to_open(chief, address) < with_few + 100
  })
}

test "every gap is reached a page at a time, in order, and is mapped from there"
    with scenarios, test_tabs {
  set_time_limit(2m)
  play(() => {
    chief = signed_in("chief")
    _ = add_store(chief, "Dangdang")
    _ = add_category(chief, add_store(chief, "JD"), "1", "Novels")
    add_gaps(chief, 0, 21)
    tab = chief.open_tab("/gaps")
    var codes = card(tab, "JD", ".gap .code")
    for _ in 0..2 {
      tab.click(css("[aria-label=JD] [aria-label='Next page']"))
      codes.append(card(tab, "JD", ".gap .code"))
    }

    expect codes == List.filled_by(21, at => at.zero_pad(4))
    expect card(tab, "JD", "footer small") == ["21 gaps"]
    expect card(tab, "Dangdang", ".gap .code") == codes[..10]
    for (page, shown) in [("2", codes[10..20]), ("99", codes[20..])] {
      tab.type(css("[aria-label=Dangdang] [aria-label='Go to page']"), page)
      tab.press("enter")
      expect card(tab, "Dangdang", ".gap .code") == shown
    }

    // Its page goes with the last gap, so the one before is shown.
    tab.click("Map Subject 20 in JD")
    pick(tab, category_search, "Novels")
    tab.click("Save")
    expect card(tab, "JD", ".gap .code") == codes[10..20]
    expect card(tab, "JD", ".legend a, footer small, [aria-current]")
      == ["1 exact", "0 borrowed", "20 unmapped", "20 gaps", "2"]

    tab.visit("/gaps?lang=zh")
    expect card(tab, "JD", "footer small") == ["共 20 处未映射"]
    tab.resize(375, 800)
    expect not tab.overflows_horizontally(css("html"))
  })
}
