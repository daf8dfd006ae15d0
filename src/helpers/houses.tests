// The publishing houses that scenes start from.
import server/scenarios { TestClient }
import ../sample
import ./accounts { invited, signed_in }
import ./isbns { jianghu, xinghai, yuanxing }
import ./requests { add_book, add_category, add_store, add_subject, assign, store_coded }

// Wei is assigned to JD, which has Novels and Legends, and not to Dangdang, which has Stories.
// Wuxia is beneath Fiction, and nothing is mapped.
pub data House {
  chief: TestClient,
  wei: TestClient,
  jd: Text,
  dangdang: Text,
  fiction: Text,
  wuxia: Text,
  novels: Text,
  legends: Text,
  stories: Text,
}

pub fn new_house() -> House {
  (chief, (wei, wei_id)) = (signed_in("chief"), invited("wei", :specialist))
  (jd, dangdang) = (add_store(chief, "JD", 2, [wei_id]), add_store(chief, "Dangdang"))
  fiction = add_subject(chief, "F", "Fiction")
  wuxia = add_subject(chief, "F1", "Wuxia", fiction)
  novels = add_category(wei, jd, "1", "Novels")
  legends = add_category(wei, jd, "2", "Legends")
  stories = add_category(chief, dangdang, "1", "Stories")
  House { chief, wei, jd, dangdang, fiction, wuxia, novels, legends, stories }
}

pub fn chief_with_sample() -> TestClient {
  chief = signed_in("chief")
  chief.send(Server.sample.load())
  chief
}

// Ann is the chief, Wei is the specialist of CB alone, and Bo is a colleague.
pub data Press { ann: TestClient, wei: TestClient, bo: TestClient, cb: Text, gb: Text }

// Loads the sample, to which Bo adds three books.
pub fn new_press() -> Press {
  (ann, (wei, wei_id), (bo, _)) = (chief_with_sample(), invited("wei", :specialist), invited("bo"))
  (cb, gb) = (store_coded(ann, "CB"), store_coded(ann, "GB"))
  assign(ann, cb, [wei_id])
  add_book(bo, jianghu, "江湖", "A12")
  add_book(bo, yuanxing, "远行", "F2")
  add_book(bo, xinghai, "星海", "A111 D1")
  Press { ann, wei, bo, cb, gb }
}
