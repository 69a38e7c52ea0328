import icons { Icon }
import widgets/dialog
import ./warning { SaveWarning }

pub view Drawer(title: Str, children: view(), is_wide: Bool = false, on.close) {
  <dialog.Sheet
    side={:right}
    class="drawer"
    class.roomy={is_wide}
    aria-label={title}
    on.close={on.close()}
  >
    <div class="contents">
      <div class="top">
        <h2>{title}</h2>
        <button class="ghost icon" aria-label="Close" on.click={on.close()}>
          <Icon name={icons.x}/>
        </button>
      </div>
      children()
      <SaveWarning/>
    </div>
  </dialog.Sheet>
}
