import icons { Icon }

// A dialog's title, with the button that closes it.
pub view DialogHeader(children: view(), on.close) {
  <header>
    children()
    <button class="icon ghost" aria-label="Close" on.click={on.close()}>
      <Icon name={icons.x}/>
    </button>
  </header>
}
