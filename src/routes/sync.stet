// The routes by which a technician's device gets the plan before a walk, and uploads after it.
import json { Json }
import server/http { Request, SignedIn }
import server/verbs { Verbs }
import ../channels { Channel }
import ../state { database }
import ./views { PointView }

pub fn add_routes(edit router: http.Router<Text>) { router.read("GET /plan", download) }

data PlanView is Json { revision: Int, channels: List<Channel>, access_points: List<PointView> }

// This has no pages, since a device needs the whole plan as of one revision.
fn download(_: SignedIn<Text>, request: Request) -> PlanView {
  database.read(request, state => PlanView {
    revision: state.plan.revision,
    channels: state.plan.channels,
    access_points: state.plan.points.all().to_list().map(((id, point)) => PointView(id, point)),
  })
}
