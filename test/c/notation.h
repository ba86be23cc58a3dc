// Lets the tests write addresses, hops and updates much as the demo does.
#pragma once
#include <arpa/inet.h>
#include <string.h>

#include "check.h"
#include "rib.h"

static inline rib_Address v4(uint32_t n) {
  return (rib_Address){.kind = rib_Address_v4, .v4 = {{n >> 24, n >> 16, n >> 8, n}}};
}

static inline rib_Address ip(const char *text) {
  rib_Address address = {.kind = strchr(text, ':') ? rib_Address_v6 : rib_Address_v4};
  CHECK(inet_pton(address.kind == rib_Address_v6 ? AF_INET6 : AF_INET, text, address.v6.data) == 1);
  return address;
}

static inline rib_Prefix net(rib_Address first, uint8_t length) { return (rib_Prefix){first, length}; }
static inline rib_Prefix host(rib_Address address) { return net(address, address.kind == rib_Address_v6 ? 128 : 32); }

static inline rib_Hop dev(uint32_t interface) { return (rib_Hop){.kind = rib_Hop_direct, .direct = {.interface = interface}}; }
static inline rib_Hop via(rib_Address address, uint8_t floor) { return (rib_Hop){.kind = rib_Hop_indirect, .indirect = {address, floor}}; }
static inline rib_Hop discard(rib_Discard kind) { return (rib_Hop){.kind = rib_Hop_discard, .discard = kind}; }

static inline rib_Hop to_gateway(uint32_t interface, rib_Address gateway) {
  rib_Hop hop = dev(interface);
  hop.direct.gateway = (rib_AddressOrNone){.is_some = true, .value = gateway};
  return hop;
}

static inline rib_Update addition(rib_Route route) { return (rib_Update){.kind = rib_Update_add, .add = route}; }

static inline rib_Update withdrawal(rib_Prefix prefix, uint32_t source) {
  return (rib_Update){.kind = rib_Update_withdraw, .withdraw = {.prefix = prefix, .source = source}};
}
