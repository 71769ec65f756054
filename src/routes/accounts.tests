import server/scenarios { TestClient, anonymous, start }
import ../samples { sample_channels }
import ../scenes {
  credentials, decide, hire, measure, post_point, put_channels, refusal, seek_repair, set_up,
  with_server,
}

with scenarios

test "only the lead adds and removes technicians" {
  with_server(() => {
    lead = scenes.log_in("lead")
    ann = hire(lead, "ann")
    expect anonymous().post("/technicians", credentials("bo")).status() == 401
    expect ann.post("/technicians", credentials("bo")).status() == 403
    expect put_channels(ann, sample_channels).status() == 403

    listed = lead.get("/technicians")
    expect listed.int_at("technicians.size") == 1
    expect lead.delete("/technicians/{listed.text_at("technicians.0.id")}").status() == 204
    expect ann.post("/logout", "").status() == 401
  })
}

test "a technician replaces the password that the lead chose" {
  with_server(() => {
    ann = hire(scenes.log_in("lead"), "ann")
    change = `{"password":"ann password","new_password":"only ann knows"}`
    expect ann.post("/password", change).status() == 200
    expect anonymous().post("/login", credentials("ann")).status() == 401
    expect anonymous().post("/login", `{"name":"ann","password":"only ann knows"}`).status() == 200
  })
}

fn restart_with_lead(name: Str) { start(["LEAD_NAME={name}", "LEAD_PASSWORD={name} password"]) }

fn account_path(name: Str) -> Text {
  "/technicians/{anonymous().post("/login", credentials(name)).text_at("id")}"
}

fn names_listed(lead: TestClient) -> List<Text> {
  listed = lead.get("/technicians")
  List.filled_by(listed.int_at("technicians.size"), i => listed.text_at("technicians.{i}.name"))
}

test "a new lead sees and removes the one who left, for good" {
  with_server(() => {
    former = set_up([])
    _ = hire(former, "ann")
    restart_with_lead("kim")
    kim = scenes.log_in("kim")
    expect names_listed(former) == ["ann"]
    for lead in [former, kim] {
      expect refusal(lead.delete(account_path("kim"))) == (403, "outranked")
    }

    expect names_listed(kim) == ["ann", "lead"]
    expect kim.delete(account_path("lead")).status() == 204
    expect former.get("/plan").status() == 401
    for name in ["kim", "lead"] {
      restart_with_lead(name)
      expect former.get("/plan").status() == 401
      expect anonymous().post("/login", credentials("lead")).status() == 401
    }

    for id in ["a", "b"] { expect post_point(kim, id, 1).status() == 201 }
    _ = measure(kim, "a", "b", -50)
    decide(kim, seek_repair(kim, "a"), :accept)
  })
}

type Lead = lead | kim | max | noor

test "whoever comes and goes, a lead sees and removes just those who were added earlier" (
  rounds: [(Lead, Lead, Lead); 5],
) {
  set_time_limit(5m)
  with_server(() => {
    _ = hire(scenes.log_in("lead"), "ann")
    var added = Set.of([Lead.lead]), serving: List<Lead> = [:lead]
    for (named, caller, target) in rounds {
      restart_with_lead(named.name)
      if not added.has(named) { serving.push(named) }
      added.add(named)
      for at, lead in serving {
        expect names_listed(scenes.log_in(lead.name)).join(" ")
          == "ann" + serving[..at].map(it => " {it.name}").join("")
      }

      (some(caller_at), some(target_at)) =
        (serving.find(caller), serving.find(target)) else continue
      reply = scenes.log_in(caller.name).delete(account_path(target.name))
      if target_at < caller_at {
        expect reply.status() == 204
        serving.retain(it => it != target)
      } else {
        expect refusal(reply) == (403, "outranked")
      }
    }

    for lead in Lead.all {
      expect anonymous().post("/login", credentials(lead.name)).status()
        == if serving.has(lead) { 200 } else { 401 }
    }
  })
}
