// The picture that's open to be traced, with its controls and its latest tracing. None of it is
// saved.
import worker
import ./input/reading { Reading }
import ./photo/frame { Frame }
import ./photo/picture { Picture }
import ./photo/tracing { Controls, refusal, trace_picture }

// What a tracing is of. Each picture that's opened has a new number.
data Request { picture_number: Int, controls: Controls }

data Answer { request: Request, tracing: Reading }

pub var file: File? = none

var picture: Picture? = none
var pictures_opened = 0
var request: Request? = none
var answer: Answer? = none

pub live controls = @request?.controls
pub live tracing = @answer?.tracing
pub live is_out_of_date = @answer?.request != @request

pub fn show(source: File, take opened: Picture) {
  @pictures_opened += 1
  @request = Request {
    picture_number: @pictures_opened,
    controls: Controls { frame: Frame.round(opened.width, opened.height) },
  }

  @answer = none
  @file = source
  @picture = opened
}

pub fn clear() {
  @request = none
  @answer = none
  @file = none
  @picture = none
}

pub fn set_controls(next: Controls) {
  if edit @request is some(asked) { asked.controls = next }
}

task keep_up {
  restart on @request

  if not @is_out_of_date { return }

  // A drag makes a request at every move, and only the last is worth tracing.
  await sleep(100ms)
  asked = @request else return
  source = @picture else return
  result = await worker.run(() => trace_picture(source, asked.controls))
  @answer = Answer { request: asked, tracing: result else Reading { outcome: refusal(:no_tracer) } }
}
