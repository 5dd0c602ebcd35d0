#include <stdio.h>
#include <string.h>
#include "mender.h"

// Stands in for the radio. It pushes one copy with a wrong character, and prints what comes out.
static void transmit(mender_Text copy, size_t wrong_at, mender_Receiver *receiver) {
  for (size_t at = 0; at < copy.size; at++) {
    // `push` takes code points. This text is ASCII, so each byte is one.
    uint32_t code = at == wrong_at ? 'x' : (uint8_t)copy.data[at];
    mender_BulletinOrNone result = mender_Receiver_push(receiver, code);
    if (!result.is_some) continue;

    bool is_verified = result.value.state == mender_State_verified;
    mender_Text text = mender_Bulletin_marked_text(&result.value);
    printf("%s: %.*s\n", is_verified ? "verified" : "not verified", (int)text.size, text.data);
    mender_drop_Text(&text);
    mender_drop_Bulletin(&result.value);
  }
}

int main(void) {
  mender_Limits limits = mender_Limits_standard();
  const char *words = "SEND 250 KG RICE TO GALLE.";
  mender_TextOrUnsendable copy =
      mender_frame_with_check(7, (mender_Str){words, strlen(words)}, limits.copy_size);
  if (copy.kind != mender_TextOrUnsendable_ok) return 1;
  fwrite(copy.ok.data, 1, copy.ok.size, stdout);

  mender_Receiver receiver;
  mender_Receiver_new(&limits, &receiver);
  transmit(copy.ok, 33, &receiver);
  transmit(copy.ok, 40, &receiver);
  transmit(copy.ok, 49, &receiver);
  mender_drop_Receiver(&receiver);
  mender_drop_Text(&copy.ok);
}
