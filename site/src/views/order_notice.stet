// A notice about the order, with a link to the kits, where something can be done about it.
import icons { Icon }
import ../screens

pub view OrderNotice(link: Str, icon: icons.Drawing, children: view(), ...p) {
  <p class="alert" ...>
    <Icon name={icon}/>
    <span>children()</span>
    <button class="link screen-only" on.click={screens.show(:kits)}>
      {link}<Icon name={icons.arrow_right}/>
    </button>
  </p>
}
