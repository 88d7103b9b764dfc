// Switches between French and English. The device remembers the choice.
import locale

pub view LanguageLink() {
  if locale.language().starts_with("fr") {
    <a class="button ghost" href="?lang=en" lang="en" aria-label="English">"EN"</a>
  } else {
    <a class="button ghost" href="?lang=fr" lang="fr" aria-label="Français">"FR"</a>
  }
}
