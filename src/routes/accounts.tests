import server/scenarios { anonymous }
import ../samples { sample_channels }
import ../scenes { credentials, hire, put_channels, with_server }

with scenarios

test "only the lead adds and removes technicians" {
  with_server(() => {
    lead = scenes.log_in("lead")
    ann = hire(lead, "ann")
    expect anonymous().post("/technicians", credentials("bo")).status() == 401
    expect ann.post("/technicians", credentials("bo")).status() == 403
    expect put_channels(ann, sample_channels).status() == 403

    listed = lead.get("/technicians")
    expect listed.int_at("technicians.size") == 1
    expect lead.delete("/technicians/{listed.text_at("technicians.0.id")}").status() == 204
    expect ann.post("/logout", "").status() == 401
  })
}

test "a technician replaces the password that the lead chose" {
  with_server(() => {
    ann = hire(scenes.log_in("lead"), "ann")
    change = `{"password":"ann password","new_password":"only ann knows"}`
    expect ann.post("/password", change).status() == 200
    expect anonymous().post("/login", credentials("ann")).status() == 401
    expect anonymous().post("/login", `{"name":"ann","password":"only ann knows"}`).status() == 200
  })
}
