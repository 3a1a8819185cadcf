// The routes for each language's style, and for the leads who keep it.
import error
import json { Json }
import server/http { Request, Response, SignedIn, Staff }
import server/verbs { Verbs }
import ./access
import ./state { Appointment, database }
import ./style { LanguageTag, Style }

pub fn add_routes(edit router: http.Router<Text>) {
  router.read("GET /languages", list_languages)
  router.read("GET /languages/:language", show_style)

  // allow(mass-assignment): every field of a style is its author's to set.
  router.write("PUT /languages/:language", set_style)

  router.read("GET /leads", list_leads)
  router.write("PUT /leads/:language/:name", appoint_lead)
  router.write("DELETE /leads/:language/:name", dismiss_lead)
}

data Languages is Json { languages: List<Text> }

fn list_languages(_: SignedIn<Text>, request: Request) -> Languages {
  database.read(request, state => Languages { languages: state.styles.all().keys() })
}

fn show_style(_: SignedIn<Text>, request: Request, language: LanguageTag) -> Style {
  database.read(request, state => error.found(state.styles.get(language.lower_ascii())))
}

fn set_style(
  caller: SignedIn<Text>,
  request: Request,
  language: LanguageTag,
  style: Style,
) -> Response {
  key = language.lower_ascii()
  database.write(request, caller, (state, tx) => {
    access.check_may_set_style(state, tx, key)
    state.styles.put(key, style)
    http.json_of(200, style)
  })
}

data Lead { language: Text, name: Text, since: Moment }
data Leads is Json { leads: List<Lead> }

fn list_leads(_: Staff<Text>, request: Request) -> Leads {
  rows = database.read(request, state => state.leads.all().to_list())
  members = database.members()
  leads = rows.filter_map((((member_id, language), appointment)) => {
    member = try members.get(member_id)  // Someone who has just left may still have a row.
    Lead { language, name: member.name, since: appointment.since }
  })

  Leads { leads }
}

fn appoint_lead(
  admin: Staff<Text>,
  request: Request,
  language: LanguageTag,
  name: Str,
) -> Response {
  database.write(request, admin, (state, tx) => {
    key = (error.found(tx.members.by_name(name)).id, language.lower_ascii())
    if not state.leads.has(key) { state.leads.insert(key, Appointment { since: tx.now }) }
    http.empty(204)
  })
}

fn dismiss_lead(
  admin: Staff<Text>,
  request: Request,
  language: LanguageTag,
  name: Str,
) -> Response {
  database.write(request, admin, (state, tx) => {
    key = (error.found(tx.members.by_name(name)).id, language.lower_ascii())
    _ = error.found(state.leads.get(key))
    state.leads.remove(key)
    http.empty(204)
  })
}
