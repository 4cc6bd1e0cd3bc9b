// Small drawings that several screens share.
import icons { Icon }
import ../rules/allowance { Allowance }
import ../rules/goods { Kit }
import ../rules/makeup { Makeup }
import ../rules/names { has_digit }

// The name of a site, an item or a kit. A digit in it could be read as a count, so then the whole
// name is framed, and runs in its own direction. Any other name is bare text, which is quickest to
// draw, and follows the page's direction. A caller that needs it in its own puts this in a `<bdi>`.
pub view NameText(of: Str) {
  if has_digit(of) { <span class="framed" dir="auto">{of}</span> } else { "{of}" }
}

// A kit has the same color everywhere. It's solid for a standard kit, and pale for a top-up.
pub view KitMark(kit: Kit) {
  <span class="kit-mark kit-color-{kit.id.floor_mod(8)}" class.top-up={kit.kind == :top_up}>
    <Icon name={if kit.kind == :top_up { icons.package_plus } else { icons.package }}/>
  </span>
}

pub view KitName(kit: Kit) {
  <span class="kit-name"><KitMark kit={kit}/><NameText of={kit.name}/></span>
}

pub view ParcelList(of: Allowance) {
  <span class="parcels">
    for at, each_kit in of.parcels key at {
      if at > 0 { <span class="plus">" + "</span> }
      <span class="kit-name">
        <KitMark kit={each_kit.kit}/>

        // Only a framed name needs an element to hold it beside its count. Giving every parcel one,
        // to save asking twice, made 200 packing lists a fifth slower to draw.
        if has_digit(each_kit.kit.name) {
          <span class="counted">"{each_kit.count} × " <NameText of={each_kit.kit.name}/></span>
        } else {
          "{each_kit.count} × {each_kit.kit.name}"
        }
      </span>
    }
    if of.parcels.is_empty() { <span class="muted">"Nothing"</span> }
    if of.over_limit > 0 {
      <b class="warning">" ({of.over_limit.with_commas()} over the limit)"</b>
    }
  </span>
}

pub view People(makeup: Makeup) {
  <span class="people" aria-hidden="true">
    for _ in 0..makeup.adults { <Person is_child={false}/> }
    for _ in 0..makeup.children { <Person is_child={true}/> }
  </span>
}

view Person(is_child: Bool) {
  <svg viewBox="0 0 10 20" class={if is_child { "child" } else { "adult" }}>
    <circle cx="5" cy="3.5" r="3"/>
    <path d="M0.5 20v-8a4.5 4.5 0 0 1 9 0v8z"/>
  </svg>
}

pub view Coverage(is_covered: Bool) {
  if is_covered {
    <span class="badge success"><Icon name={icons.check}/>"Covered"</span>
  } else {
    <span class="badge danger"><Icon name={icons.triangle_alert}/>"Not covered"</span>
  }
}
