// Notices go along the top of the stage, which has no button. They take no room from the game, and
// a dialog goes over them.
import notices { Notice, Notices }

const time_to_read = 5s

var said: Text? = none

pub action say(text: Text) {
  restart if running

  @said = text
  await sleep(time_to_read)
  @said = none
}

pub view NoticeBoard() {
  <div class="notices">
    <Notices show={StetsOwn}/>
    <Notices status show={StetsOwn}/>
    <div role="status">
      if @said is some(text) {
        <p><span>{text}</span><button on.click={@said = none}>"Dismiss"</button></p>
      }
    </div>
  </div>
}

// Such as that a save has failed.
view StetsOwn(notice: Notice) {
  <p><span>{notice.text}</span><notices.Buttons notice={notice}/></p>
}
