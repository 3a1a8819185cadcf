// The routes for each language's style.
import server/http { Request, Response, Staff }
import server/verbs { Verbs }
import ./state { database }
import ./style { LanguageTag, Style }

pub fn add_routes(edit router: http.Router<Text>) {
  // allow(mass-assignment): every field of a style is its author's to set.
  router.write("PUT /languages/:language", set_style)
}

fn set_style(
  caller: Staff<Text>,
  request: Request,
  language: LanguageTag,
  style: Style,
) -> Response {
  database.write(request, caller, (state, _) => {
    state.styles.put(language.lower_ascii(), style)
    http.json_of(200, style)
  })
}
