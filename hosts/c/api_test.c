// Calls each export as a C program would, and checks what crosses the boundary.
#include <assert.h>
#include <stdio.h>
#include <string.h>
#include "mender.h"

static mender_TextOrUnsendable frame(int64_t serial, const char *text) {
  return mender_frame(serial, (mender_Str){text, strlen(text)}, mender_Limits_standard().copy_size);
}

static mender_TextOrUnsendable frame_with_check(int64_t serial, const char *text) {
  mender_Str body = {text, strlen(text)};
  return mender_frame_with_check(serial, body, mender_Limits_standard().copy_size);
}

// Sends and frees one copy of an ASCII text, which has to give exactly one bulletin.
static mender_Bulletin send_framed(mender_Receiver *receiver, mender_TextOrUnsendable framed) {
  assert(framed.kind == mender_TextOrUnsendable_ok);

  mender_BulletinOrNone found = {.is_some = false};
  for (size_t i = 0; i < framed.ok.size; i++) {
    mender_BulletinOrNone result = mender_Receiver_push(receiver, (uint8_t)framed.ok.data[i]);
    if (!result.is_some) continue;
    assert(!found.is_some);
    found = result;
  }
  mender_drop_Text(&framed.ok);
  assert(found.is_some);
  return found.value;
}

static mender_Bulletin send_copy(mender_Receiver *receiver, int64_t serial, const char *text) {
  return send_framed(receiver, frame(serial, text));
}

static void test_bulletins_outlive_their_receiver(void) {
  mender_Limits limits = mender_Limits_standard();
  mender_Receiver receiver;
  mender_Receiver_new(&limits, &receiver);
  mender_Bulletin first = send_copy(&receiver, 417, "4 BOATS 30 TENTS");
  mender_Bulletin second = send_copy(&receiver, 417, "4 BOATS 80 TENTS");
  mender_drop_Receiver(&receiver);

  assert(first.id == second.id && first.copies == 1 && second.copies == 2);
  assert(second.serial.is_some && second.serial.value == 417 && second.has_start && second.has_end);
  assert(second.state == mender_State_unchecked);
  assert(second.letters.size == 16 && second.quantities.size == 2);

  mender_Quantity boats = second.quantities.data[0], tents = second.quantities.data[1];
  assert(boats.start == 0 && boats.end == 7 && boats.is_confirmed);
  assert(tents.start == 8 && tents.end == 16 && !tents.is_confirmed);
  assert(first.letters.data[0].is_doubtful);
  assert(second.letters.data[0].value == '4' && !second.letters.data[0].is_doubtful);

  const char expected[] = "4 BOATS [30 TENTS]";
  mender_Text text = mender_Bulletin_marked_text(&second);
  assert(text.size == strlen(expected) && memcmp(text.data, expected, text.size) == 0);
  mender_drop_Text(&text);
  mender_drop_Bulletin(&first);
  mender_drop_Bulletin(&second);
}

static void expect_short_form(const mender_Bulletin *mended, int64_t room, const char *expected) {
  mender_Text text = mender_Bulletin_short_form(mended, room);
  assert(text.size == strlen(expected) && memcmp(text.data, expected, text.size) == 0);
  mender_drop_Text(&text);
}

static void test_any_version_can_be_shortened(void) {
  const char rice[] = "SEND 250 KG RICE TO GALLE.";
  mender_Limits limits = mender_Limits_standard();
  mender_Receiver receiver;
  mender_Receiver_new(&limits, &receiver);
  mender_Bulletin first = send_copy(&receiver, 7, rice);
  expect_short_form(&first, 27, "[SEND 250 KG RICE TO] >>");
  mender_Bulletin second = send_copy(&receiver, 7, rice);
  mender_drop_Receiver(&receiver);

  expect_short_form(&first, 23, "[SEND 250 KG RICE] >>");
  expect_short_form(&second, 16, "SEND 250 KG >>");
  assert(mender_TRY(NULL, mender_Bulletin_short_form(&second, 15)) != mender_RETURNED);
  assert(mender_TRY(NULL, mender_Bulletin_short_form(&second, -1)) != mender_RETURNED);
  expect_short_form(&second, INT64_MAX, rice);
  mender_drop_Bulletin(&first);
  mender_drop_Bulletin(&second);
}

static void test_bad_arguments_are_refused(void) {
  mender_TextOrUnsendable framed = frame(1, "A QXQXQXQX B");
  assert(framed.kind == mender_TextOrUnsendable_failed);
  assert(framed.failed == mender_Unsendable_looks_like_marker);

  static char long_text[5001];
  memset(long_text, 'A', sizeof long_text - 1);
  framed = frame(1, long_text);
  assert(framed.kind == mender_TextOrUnsendable_failed);
  assert(framed.failed == mender_Unsendable_too_long);
  framed = mender_frame(1, (mender_Str){long_text, strlen(long_text)}, 8192);
  assert(framed.kind == mender_TextOrUnsendable_ok);
  mender_drop_Text(&framed.ok);

  mender_Receiver receiver;
  mender_Limits limits = {.copy_size = 2048, .copies = 1, .bulletins = 64};
  mender_TryStatus status = mender_TRY(NULL, mender_Receiver_new(&limits, &receiver));
  assert(status != mender_RETURNED);
  status = mender_TRY(NULL, frame(10000, "GO"));
  assert(status != mender_RETURNED);
  status = mender_TRY(NULL, mender_frame(1, (mender_Str){"GO", 2}, 63));
  assert(status != mender_RETURNED);
}

// A million characters is about a day of listening.
static void test_static_fits_in_a_small_heap(void) {
  static mender_Heap heap = {.limit = 256 * 1024};
  mender_Limits limits = mender_Limits_standard();
  mender_Receiver receiver;
  mender_TryStatus status = mender_try_Receiver_new(&heap, &limits, &receiver);
  assert(status == mender_RETURNED);

  mender_BulletinOrNone result;
  uint64_t seed = 1;
  for (int i = 0; i < 1000000; i++) {
    seed = seed * 6364136223846793005u + 1442695040888963407u;
    status = mender_try_Receiver_push(&heap, &receiver, (uint32_t)(seed >> 57), &result);
    assert(status == mender_RETURNED && !result.is_some);
  }
  status = mender_try_Receiver_flush(&heap, &receiver, &result);
  assert(status == mender_RETURNED && !result.is_some);
  mender_free_heap(&heap);
}

// Markers, headers and overlong text, in any order, keep the shelf full and turn it over many times.
static void test_endless_copies_fit_in_a_small_heap(void) {
  static const char *const pieces[] = {
    "ZCZCZCZC", "\nQXQXQXQX", " #0001 #0001\n", " #0002 #0002\n", " #0003", "5 ",
    "SEND 250 KG OF RICE TO GALLE ", "BOIL ALL WELL WATER. ", "THE BRIDGE AT 12 KM IS SHUT ",
    "\n=BGBLFIIN\nQXQXQXQX",
  };
  enum { PIECES = sizeof pieces / sizeof *pieces };

  static mender_Heap heap = {.limit = 256 * 1024};
  mender_Limits limits = {.copy_size = 64, .copies = 3, .bulletins = 4};
  mender_Receiver receiver;
  mender_TryStatus status = mender_try_Receiver_new(&heap, &limits, &receiver);
  assert(status == mender_RETURNED);

  int versions = 0, verified = 0;
  int64_t most_copies = 0, last_id = 0;
  uint64_t seed = 1;
  for (int i = 0; i < 50000; i++) {
    seed = seed * 6364136223846793005u + 1442695040888963407u;
    for (const char *c = pieces[(seed >> 33) % PIECES]; *c; c++) {
      mender_BulletinOrNone result;
      status = mender_try_Receiver_push(&heap, &receiver, (uint8_t)*c, &result);
      assert(status == mender_RETURNED);
      if (!result.is_some) continue;

      versions++;
      verified += result.value.state == mender_State_verified;
      if (result.value.copies > most_copies) most_copies = result.value.copies;
      if (result.value.id > last_id) last_id = result.value.id;

      // What was made in a heap has to be freed in it.
      status = mender_TRY(&heap, mender_drop_Bulletin(&result.value));
      assert(status == mender_RETURNED);
    }
  }
  assert(versions > 5000 && verified > 0 && last_id > 1000 && most_copies == limits.copies);
  mender_free_heap(&heap);
}

// Sends the longest text that the standard limits allow, once more than they keep copies of it.
static void test_the_largest_bulletin_is_mended(void) {
  enum { SIZE = 2021 };
  char sent[SIZE + 32], damaged[SIZE + 1];
  for (int size = 0; size < SIZE;) size += sprintf(sent + size, "CAMP NEEDS %d KG RICE. ", size);
  strcpy(sent + SIZE - 3, "END");

  mender_Limits limits = mender_Limits_standard();
  mender_Receiver receiver;
  mender_Receiver_new(&limits, &receiver);
  for (int turn = 0; turn <= limits.copies; turn++) {
    memcpy(damaged, sent, sizeof damaged);
    for (int at = 2 * turn; at < SIZE; at += 23) damaged[at] = (char)('a' + turn);

    mender_Bulletin mended = send_copy(&receiver, 1, damaged);
    assert(mended.id == 1 && mended.has_end);
    if (turn == limits.copies) {
      mender_Text text = mender_Bulletin_marked_text(&mended);
      assert(mended.copies == limits.copies);
      assert(text.size == SIZE && memcmp(text.data, sent, SIZE) == 0);
      mender_drop_Text(&text);

      expect_short_form(&mended, SIZE, sent);
      char all_but_a_quantity[SIZE + 32];
      sprintf(all_but_a_quantity, "%.*s >>", (int)(strstr(sent, " 2002 END") - sent), sent);
      expect_short_form(&mended, SIZE - 1, all_but_a_quantity);
    }
    mender_drop_Bulletin(&mended);
  }
  mender_drop_Receiver(&receiver);
}

// Every copy of the longest checked text shares one mistake, so each search runs to its limit. Then
// an undamaged copy arrives.
static void test_the_largest_checked_bulletin_is_verified(void) {
  enum { SIZE = 2011, HEADER = 27 };
  char sent[SIZE + 32];
  for (int size = 0; size < SIZE;) size += sprintf(sent + size, "CAMP NEEDS %d KG RICE. ", size);
  strcpy(sent + SIZE - 3, "END");

  mender_Limits limits = mender_Limits_standard();
  mender_Receiver receiver;
  mender_Receiver_new(&limits, &receiver);
  for (int turn = 0; turn < limits.copies; turn++) {
    mender_TextOrUnsendable framed = frame_with_check(1, sent);
    assert(framed.kind == mender_TextOrUnsendable_ok);
    char *damaged = (char *)framed.ok.data + HEADER;
    for (int at = 2 * turn; at < SIZE; at += 23) damaged[at] = (char)('a' + turn);
    damaged[1] = '?';

    mender_Bulletin mended = send_framed(&receiver, framed);
    assert(mended.id == 1 && mended.state == mender_State_mismatched);
    mender_drop_Bulletin(&mended);
  }

  mender_Bulletin mended = send_framed(&receiver, frame_with_check(1, sent));
  assert(mended.id == 1 && mended.state == mender_State_verified);
  mender_Text text = mender_Bulletin_marked_text(&mended);
  assert(text.size == SIZE && memcmp(text.data, sent, SIZE) == 0);
  mender_drop_Text(&text);
  mender_drop_Bulletin(&mended);
  mender_drop_Receiver(&receiver);
}

int main(void) {
  test_bulletins_outlive_their_receiver();
  test_any_version_can_be_shortened();
  test_bad_arguments_are_refused();
  test_static_fits_in_a_small_heap();
  test_endless_copies_fit_in_a_small_heap();
  test_the_largest_bulletin_is_mended();
  test_the_largest_checked_bulletin_is_verified();
  puts("The C tests passed.");
}
