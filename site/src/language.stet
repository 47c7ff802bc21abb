// The page starts in the browser's language, and offers the other. The Spanish is in
// site/catalogs/es.json.
import locale
import router

pub table Language | own_name: Str {
  en               | "English"
  es               | "Español"
}

pub fn other() -> Language {
  if locale.language().starts_with("es") { :en } else { :es }
}

pub fn Language.address(self) -> Href { router.with_current_query("?lang={@name}") }
