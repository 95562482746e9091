// Says so if the count can't be spoken, wherever it's asked for.
import ../state/voice { Voice }

pub view NoVoiceNote() {
  var has_voice = true

  // A browser only begins to load its voices when it's first asked for them.
  task look_for_voice {
    while not Voice.is_available() {
      await sleep(1s)
      @has_voice = Voice.is_available()
    }
  }

  if not @has_voice {
    <p role="status">"This browser has no voice, so someone will have to read the count out."</p>
  }
}
