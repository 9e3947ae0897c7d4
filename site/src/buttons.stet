import icons { Icon }
import ../../share/script { Order }

// A button that has only a picture, for the end of a row.
pub view IconButton(icon: icons.Drawing, label: Str, ...button) {
  <button type="button" class="ghost icon small" aria-label={label} data-tip={label} ...>
    <Icon name={icon}/>
  </button>
}

pub view OrderSwitch(label: Str, edit order: Order) {
  <div class="segmented" role="group" aria-label={label}>
    for choice in [Order.story, Order.performance] key choice {
      <button class="small" aria-pressed={@order == choice} on.click={@order = choice}>
        {choice.label}
      </button>
    }
  </div>
}
