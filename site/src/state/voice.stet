// The browser's voice, which is behind a port so that tests can hear it.
import browser

pub port Voice {
  is_available() -> Bool
  is_speaking() -> Bool

  // Says something after whatever it's still saying.
  say(words: Str)
  hush()
}

pub data BrowserVoice {}

fn has_speech() -> Bool { window.supports("SpeechSynthesisUtterance") }

pub BrowserVoice is Voice {
  fn is_available(self) -> Bool {
    has_speech() and not window.speech_synthesis.get_voices().is_empty()
  }

  fn is_speaking(self) -> Bool { has_speech() and window.speech_synthesis.speaking }

  fn say(self, words: Str) {
    if not has_speech() { return }

    utterance = SpeechSynthesisUtterance(words)
    utterance.lang = "en"
    utterance.rate = 1.25
    window.speech_synthesis.speak(utterance)
  }

  fn hush(self) {
    if has_speech() { window.speech_synthesis.cancel() }
  }
}
