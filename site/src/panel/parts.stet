// Small pieces that the panel's tabs share.
import ../rules/sketch { ServiceId }
import ../state/document

// A service's name, in its color.
pub view ServiceTag(id: ServiceId) {
  hue = document.current.services.get(id)?.hue

  <span class="service-tag" class.tinted={hue is not none} style.--hue={hue else 0}>
    {document.current.service_name(id)}
  </span>
}

// A titled list, which says `empty` if it has nothing in it.
pub view Listing(title: Str, size: Int, empty: Str, children: view(), ...section) {
  <section class="listing" ...>
    <h3>{title}</h3>
    if size == 0 { <p class="muted">{empty}</p> } else { <ul>children()</ul> }
  </section>
}

pub view Row(children: view(), ...div) {<li><div class="finding" ...>children()</div></li>}
