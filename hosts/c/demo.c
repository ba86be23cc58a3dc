// A stand-in for a routing daemon. It reads updates from standard input in place of sockets, and
// prints the changes that it would send to the kernel. demo.txt shows each command.
#include <arpa/inet.h>
#include <inttypes.h>
#include <stdio.h>
#include <stdlib.h>
#include <string.h>

#include "rib.h"

static const char SPACES[] = " \t\r\n";
static size_t line_number;

static _Noreturn void give_up(const char *why) {
  fprintf(stderr, "line %zu: %s\n", line_number, why);
  exit(1);
}

// ---- Reading ----

static char *next_word(void) {
  char *word = strtok(NULL, SPACES);
  if (!word) give_up("the line ends too soon");
  return word;
}

static bool is(const char *word, const char *expected) { return strcmp(word, expected) == 0; }

static uint32_t parse_number(const char *word, uint32_t most) {
  if (!*word || word[strspn(word, "0123456789")]) give_up("expected a number");
  unsigned long long number = strtoull(word, NULL, 10);
  if (number > most) give_up("a number is too large");
  return (uint32_t)number;
}

static rib_Address parse_address(const char *word) {
  rib_Address v4 = {.kind = rib_Address_v4}, v6 = {.kind = rib_Address_v6};
  if (inet_pton(AF_INET, word, v4.v4.data) == 1) return v4;
  if (inet_pton(AF_INET6, word, v6.v6.data) == 1) return v6;
  give_up("expected an address");
}

static rib_Prefix parse_prefix(char *word) {
  char *slash = strchr(word, '/');
  if (!slash) give_up("expected a prefix");
  *slash = '\0';
  return (rib_Prefix){.first = parse_address(word), .length = parse_number(slash + 1, UINT8_MAX)};
}

static uint32_t read_number(void) { return parse_number(next_word(), UINT32_MAX); }

static rib_NextHop read_next_hop(void) {
  rib_NextHop next_hop = {.address = parse_address(next_word())};
  const char *option = strtok(NULL, SPACES);
  if (!option) return next_hop;
  if (!is(option, "floor")) give_up("expected a floor");
  next_hop.floor = parse_number(next_word(), UINT8_MAX);
  return next_hop;
}

static rib_Hop read_hop(void) {
  const char *kind = next_word();
  if (is(kind, "via")) return (rib_Hop){.kind = rib_Hop_indirect, .indirect = read_next_hop()};
  if (is(kind, "drop")) return (rib_Hop){.kind = rib_Hop_discard, .discard = rib_Discard_drop};
  if (is(kind, "reject")) return (rib_Hop){.kind = rib_Hop_discard, .discard = rib_Discard_reject};
  if (!is(kind, "dev")) give_up("expected a next hop");

  rib_Hop hop = {.kind = rib_Hop_direct, .direct = {.interface = read_number()}};
  const char *gateway = strtok(NULL, SPACES);
  if (gateway) hop.direct.gateway = (rib_AddressOrNone){.is_some = true, .value = parse_address(gateway)};
  return hop;
}

static rib_Update read_update(const char *command) {
  rib_Update update = {0};
  if (is(command, "add")) {
    update.kind = rib_Update_add;
    update.add.prefix = parse_prefix(next_word());
    update.add.source = read_number();
    update.add.preference = read_number();
    update.add.hop = read_hop();
  } else if (is(command, "withdraw")) {
    update.kind = rib_Update_withdraw;
    update.withdraw.prefix = parse_prefix(next_word());
    update.withdraw.source = read_number();
  } else if (is(command, "up")) {
    update.kind = rib_Update_interface_up;
    update.interface_up = read_number();
  } else if (is(command, "down")) {
    update.kind = rib_Update_interface_down;
    update.interface_down = read_number();
  } else if (is(command, "limit")) {
    update.kind = rib_Update_set_limit;
    update.set_limit.source = read_number();
    update.set_limit.max_routes = read_number();
  } else if (is(command, "lift")) {
    update.kind = rib_Update_lift_limit;
    update.lift_limit = read_number();
  } else {
    give_up("unknown command");
  }
  return update;
}

// ---- Printing ----

static void print_address(const rib_Address *address) {
  char text[INET6_ADDRSTRLEN];
  if (address->kind == rib_Address_v4) inet_ntop(AF_INET, address->v4.data, text, sizeof text);
  else inet_ntop(AF_INET6, address->v6.data, text, sizeof text);
  fputs(text, stdout);
}

static void print_exit(const rib_Exit *exit) {
  if (exit->kind == rib_Exit_discard) {
    fputs(exit->discard == rib_Discard_drop ? " drop" : " reject", stdout);
    return;
  }

  printf(" dev %" PRIu32, exit->forward.interface);
  if (exit->forward.gateway.is_some) {
    putchar(' ');
    print_address(&exit->forward.gateway.value);
  }
}

static void print_entry(const char *label, const rib_Prefix *prefix, const rib_Exit *exit) {
  printf("%s ", label);
  print_address(&prefix->first);
  printf("/%d", prefix->length);
  if (exit) print_exit(exit);
  putchar('\n');
}

// ---- Calling the library ----

static bool has_bad_floor(const rib_Update *update) {
  if (update->kind != rib_Update_add || update->add.hop.kind != rib_Hop_indirect) return false;
  const rib_NextHop *next_hop = &update->add.hop.indirect;
  return next_hop->floor > (next_hop->address.kind == rib_Address_v4 ? 32 : 128);
}

static const char *describe_fault(rib_Reason reason, const rib_Update *update) {
  if (reason == rib_Reason_over_limit) return "is over its source's limit";
  return has_bad_floor(update) ? "has a bad floor" : "has a bad prefix";
}

static void commit(rib_Table *table, rib_UpdateSlice batch) {
  rib_ChangeListOrBadUpdate result = rib_Table_apply(table, batch);
  if (result.kind == rib_ChangeListOrBadUpdate_failed) {
    const char *fault = describe_fault(result.failed.reason, &batch.data[result.failed.index]);
    printf("refused: update %" PRId64 " %s\n", result.failed.index + 1, fault);
    return;
  }

  printf("changes: %zu\n", result.ok.size);
  for (size_t i = 0; i < result.ok.size; i++) {
    const rib_Change *change = &result.ok.data[i];
    switch (change->kind) {
      case rib_Change_add: print_entry("  add", &change->add.prefix, &change->add.exit); break;
      case rib_Change_replace: print_entry("  replace", &change->replace.prefix, &change->replace.exit); break;
      case rib_Change_remove: print_entry("  remove", &change->remove, NULL); break;
    }
  }
  rib_drop_ChangeList(&result.ok);
}

static void look_up(const rib_Table *table, rib_Address address) {
  rib_EntryOrNone found = rib_Table_lookup(table, &address);
  print_address(&address);
  if (found.is_some) print_entry(" matches", &found.value.prefix, &found.value.exit);
  else puts(" is unreachable");
}

int main(void) {
  rib_Table table;
  rib_Table_new(&table);

  rib_Update *batch = NULL;
  char *line = NULL;
  size_t size = 0, capacity = 0, line_capacity = 0;
  while (getline(&line, &line_capacity, stdin) >= 0) {
    line_number++;
    line[strcspn(line, "#")] = '\0';
    const char *command = strtok(line, SPACES);
    if (!command) continue;

    if (is(command, "commit")) {
      commit(&table, (rib_UpdateSlice){.data = batch, .size = size});
      size = 0;
    } else if (is(command, "lookup")) {
      look_up(&table, parse_address(next_word()));
    } else {
      if (size == capacity) {
        capacity = 2 * capacity + 16;
        batch = realloc(batch, capacity * sizeof *batch);
        if (!batch) give_up("out of memory");
      }
      batch[size++] = read_update(command);
    }
    if (strtok(NULL, SPACES)) give_up("the line has too many words");
    if (fflush(stdout) != 0 || ferror(stdout)) give_up("can't write the output");
  }
  if (ferror(stdin)) give_up("can't read the input");
  if (size > 0) give_up("the last batch has no commit");

  free(line);
  free(batch);
  rib_drop_Table(&table);
}
