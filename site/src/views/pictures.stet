import icons { Icon }
import ../rules/chore { Chore, Picture }

pub table icon(picture: Picture) -> icons.Drawing {
  :pump    => icons.droplets
  :glass   => icons.glass_water
  :pot     => icons.cooking_pot
  :radio   => icons.radio
  :cold    => icons.snowflake
  :phone   => icons.smartphone_charging
  :shower  => icons.shower_head
  :laundry => icons.washing_machine
  :grain   => icons.wheat
  :plug    => icons.plug
}

// A chore's picture, in the color of its kind.
pub view Emblem(chore: Chore) {
  <span class="emblem kind-{chore.kind.name}"><Icon name={icon(chore.picture)}/></span>
}
