// Switches between French and English. The device remembers the choice.
import locale
import router

pub view LanguageLink() {
  if locale.language().starts_with("fr") {
    <a
      class="button ghost"
      href={router.with_current_query("?lang=en")}
      lang="en"
      aria-label="English"
    >
      "EN"
    </a>
  } else {
    <a
      class="button ghost"
      href={router.with_current_query("?lang=fr")}
      lang="fr"
      aria-label="Français"
    >
      "FR"
    </a>
  }
}
