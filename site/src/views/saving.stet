// Buttons that take text out of the page.
import browser
import icons { Icon }
import widgets/toasts

action copy_text(text: Text) {
  restart if running

  if await Clipboard.write(text) {
    toasts.show("Copied.", kind: :success, duration: 2s)
  } else {
    toasts.show("This browser wouldn't copy it.", kind: :error)
  }
}

pub view CopyButton(text: Text, label: Str) {
  <button class="ghost icon small" aria-label={label} title={label} on.click={copy_text(text)}>
    <Icon name={icons.copy_icon}/>
  </button>
}

pub view DownloadButton(text: Text, file_name: Str, label: Str) {
  <button on.click={Files.download(File([text], file_name))}>
    <Icon name={icons.download}/>{label}
  </button>
}
