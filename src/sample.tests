import server/scenarios
import ./helpers/accounts { invited }
import ./helpers/houses { chief_with_sample }
import ./main { play }
import ./stores
import ./subjects

test "only the chief loads the sample, and only into an empty app" with scenarios {
  play(() => {
    expect invited("wei", :specialist).0.send(Server.sample.load()) fails e and e.kind is :forbidden
    chief = chief_with_sample()
    expect chief.send(Server.sample.load()) fails e and e.kind is :invalid
    expect chief.send(Server.subjects.outline()).size == 36
    expect chief.send(Server.stores.list()).size == 4
  })
}
