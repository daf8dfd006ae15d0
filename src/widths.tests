// Every screen, with a long title on it, at the widths of small devices.
import calls { Seen }
import test_tabs { css }
import server/scenarios
import ./book_moves
import ./helpers/houses { chief_with_sample }
import ./helpers/isbns { xinghai }
import ./helpers/requests { add_book, make_batch, store_coded, subject_coded }
import ./history
import ./main { play }

test "no screen is wider than a phone or a tablet" with scenarios, test_tabs {
  set_time_limit(3m)
  play(() => {
    chief = chief_with_sample()
    (subject, store) = (subject_coded(chief, "A112"), store_coded(chief, "TCB"))
    isbn = add_book(chief, xinghai, "W".repeat(200), "A112 D1")
    make_batch(chief, store)
    chief.send(
      Server.book_moves.move(subject_coded(chief, "D1"), subject_coded(chief, "D2"), Seen.of(1))
    )
    move_id = chief.send(Server.history.newest(none)).entries[0].id
    tab = chief.open_tab("/")
    tab.resize(each(375, 800, 1024), 800)
    addresses: List<Text> = [
      "/?subjects={subject}",
      "/subjects?open={subject}",
      "/stores",
      "/stores/{store}",
      "/stores/{store}?tab=books",
      "/books",
      "/books/{isbn}",
      "/gaps",
      "/history",
      "/history/{move_id}",
      "/people",
    ]
    for address in addresses {
      tab.visit(address)
      expect not tab.overflows_horizontally(css("html"))
    }
  })
}
