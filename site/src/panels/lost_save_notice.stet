// Says that a save couldn't be read, and offers its text.
import icons { Icon }
import ../lost_save
import ../words

pub view LostSaveNotice() {
  // As the page opens, the browser puts the scroll back where it was, whatever has the focus.
  task come_into_view {
    run while lost_save.latest is not none

    loop {
      await Window.wait_for(["pageshow"])
      _ = await Window.next_frame()
      Window.scroll_into_view("lost-save")
    }
  }

  if lost_save.latest is some(lost) {
    // The focus scrolls it into view on a phone, and leaves its buttons one Tab away.
    <div id="lost-save" class="lost-save" role="alert" tabindex="-1" autofocus>
      <p>
        if lost.is_new_camp { {words.new_camp} } else { {words.oasis_kept} }
      </p>
      <button on.click={Files.download(Files.from_bytes("old-oasis.txt", "text/plain", lost.text))}>
        <Icon name={icons.download}/>"Download the old save"
      </button>
      <button class="ghost icon" aria-label="Close the notice" on.click={lost_save.close()}>
        <Icon name={icons.x}/>
      </button>
    </div>
  }
}
