// Small pieces that the panel's tabs share.
import ../editing/subject { Subject }
import ../rules/sketch { BoxId, ServiceId }
import ../state/attention
import ../state/document
import ../state/spotlight

// A service's name, in its color.
pub view ServiceTag(id: ServiceId) {
  hue = document.current.services.get(id)?.hue

  <span class="service-tag" class.tinted={hue is not none} style.--hue={hue else 0}>
    {document.current.service_name(id)}
  </span>
}

// A titled list, which says `empty` if it has nothing in it.
pub view Listing(title: Str, size: Int, empty: Str, children: view(), ...section) {
  <section class="listing" ...>
    <h3>{title}</h3>
    if size == 0 { <p class="muted">{empty}</p> } else { <ul>children()</ul> }
  </section>
}

// A row that picks out some boxes while it's pointed at, and selects its subject when it's pressed.
pub view Row(subject: Subject, boxes: [BoxId], children: view(), ...button) {
  <li>
    <button
      class="plain finding"
      on.click={attention.select(subject)}
      on.pointerenter={spotlight.shine_on(boxes)}
      on.pointerleave={spotlight.turn_off()}
      on.focus={spotlight.shine_on(boxes)}
      on.blur={spotlight.turn_off()}
      ...
    >
      children()
    </button>
  </li>
}
