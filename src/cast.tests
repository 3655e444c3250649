// The small workshop that most scenes start from.
import server/scenarios { TestClient }
import ./account { joined, signed_in }
import ./people { invited }
import ./products { add_product }
import ./skills { add_skill }

pub data Cast {
  master: TestClient,
  lena: TestClient,
  jonas: TestClient,
  ann: TestClient,
  lena_id: Text,
  jonas_id: Text,
  sawing: Text,
  gluing: Text,
  stool: Text,
  box: Text,
}

// Lena and then Jonas are enrolled, and each should saw twice and glue once. A stool exercises
// both skills, and a box only gluing. Ann is a customer.
pub fn assemble() -> Cast {
  master = signed_in("master")
  (sawing, gluing) = (add_skill(master, "Sawing", 2), add_skill(master, "Gluing", 1))
  stool = add_product(master, "Stool", 18.50, [sawing, gluing])
  box = add_product(master, "Box", 9, [gluing])
  (lena, lena_id) = invited("lena", :apprentice)
  (jonas, jonas_id) = invited("jonas", :apprentice)
  Cast { master, lena, jonas, ann: joined("ann"), lena_id, jonas_id, sawing, gluing, stool, box }
}
