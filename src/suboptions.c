// The C side of suboptions.stet.
#include <stdlib.h>
#include "stet.h"

static SuboptionList suboptions_getsubopt_all(Text list, TextList keys) {
  // The memory is zeroed, which gives getsubopt the null pointer that ends its tokens.
  char **tokens = stet_allocate((keys.size + 1) * sizeof *tokens);
  for (size_t i = 0; i < keys.size; i++) tokens[i] = (char *)keys.data[i].data;

  // getsubopt overwrites each comma, so it gets a copy.
  Text copy = {0};
  stet_append(&copy, list.data, list.size + 1);
  char *rest = (char *)copy.data;

  SuboptionList found = {0};
  while (*rest != '\0') {
    char *whole = rest, *value = NULL;
    int key = getsubopt(&rest, tokens, &value);
    Suboption suboption = {0};
    if (key < 0) {
      suboption.kind = Suboption_unknown;
      suboption.unknown = stet_string(whole);
    } else {
      suboption.kind = Suboption_known;
      suboption.known.key = key;
      if (value) suboption.known.value = (TextOrNone){.is_some = true, .value = stet_string(value)};
    }
    stet_push(&found, suboption);
  }
  return found;
}
