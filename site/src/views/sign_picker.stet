import icons { Icon }
import widgets/dialog
import ../asked
import ../rules/sign { Plate }
import ./notice { NoticeForm }
import ./sign_face { SignFace }

type Showing = nothing | plates | notice

pub view SignPicker() {
  var showing = Showing.nothing

  <div class="buttons">
    <button class="small" on.click={@showing = :plates}>"Change signs"</button>
    <button class="small" on.click={@showing = :notice}>"Closure"</button>
  </div>
  match @showing {
    :nothing => {}
    :plates => <Gallery on.close={@showing = :nothing}/>
    :notice => <NoticeForm on.close={@showing = :nothing}/>
  }
}

view Gallery(on.close) {
  <dialog.Dialog class="gallery" aria-label="Signs" on.close={on.close()}>
    <h2>"Tick every sign on your pole"</h2>
    <div class="plates">
      for plate in Plate.all {
        <label class="choice">
          <input
            type="checkbox"
            aria-label={plate.title}
            checked={asked.sighting.plates.has(plate)}
            on.change={asked.set_seen(plate, checked)}
          />
          <SignFace sign={plate.sign()}/>
          <span class="title">{plate.title}</span>
          <span class="tick"><Icon name={icons.check}/></span>
        </label>
      }
    </div>
    <footer>
      <span>"{asked.sighting.plates.size.with_noun("sign", "signs")} ticked"</span>
      <button class="primary" on.click={on.close()}>"Done"</button>
    </footer>
  </dialog.Dialog>
}
