/* Written by slotplan. Don't edit it: change the message list, and plan again.
   To repeat it: --slots 5 --first-seed 1 --seeds 1 --prefix msg */
#ifndef msg_SLOTPLAN_H
#define msg_SLOTPLAN_H 0x2FCF99222420585Du

#include <stdint.h>

#define msg_MESSAGE_COUNT 3u
#define msg_SLOT_COUNT 5u
#define msg_MAX_PROBES 2u

/* What a lookup returns: a message's row in the list, from 0. */
#define msg_UNKNOWN (-1)
#define msg_ROW_Brake 0
#define msg_ROW_Wheel 1
#define msg_ROW_Door 2

static const uint32_t msg_ids[msg_SLOT_COUNT] = {
    0x000001A0u, /* 0: Wheel */
    0x00000470u, /* 1: Door */
    0x000000A0u, /* 2: Brake */
    0x00000000u, /* 3 is empty */
    0x00000000u, /* 4 is empty */
};

static const int8_t msg_rows[msg_SLOT_COUNT] = {
    msg_ROW_Wheel,
    msg_ROW_Door,
    msg_ROW_Brake,
    msg_UNKNOWN,
    msg_UNKNOWN,
};

/* Returns the identifier's row, or msg_UNKNOWN, after at most msg_MAX_PROBES probes. */
static inline int32_t msg_lookup(uint32_t id)
{
    uint32_t hash = id ^ 0x9E3779B9u;
    hash = (hash ^ (hash >> 16)) * 0x85EBCA6Bu;
    hash = (hash ^ (hash >> 13)) * 0xC2B2AE35u;
    hash ^= hash >> 16;

    const uint32_t step_hash = hash * 0x9E3779B9u;
    const uint32_t step = 1u + 1u * (uint32_t)(((uint64_t)step_hash * 4u) >> 32);
    uint32_t slot = (uint32_t)(((uint64_t)hash * msg_SLOT_COUNT) >> 32);

    for (uint32_t probe = 0u; probe < msg_MAX_PROBES; probe++) {
        const int32_t row = msg_rows[slot];
        if ((row == msg_UNKNOWN) || (msg_ids[slot] == id)) {
            return row;
        }
        slot += step;
        if (slot >= msg_SLOT_COUNT) {
            slot -= msg_SLOT_COUNT;
        }
    }
    return msg_UNKNOWN;
}

#elif msg_SLOTPLAN_H + 0 != 0x2FCF99222420585Du
#error "A different table with the prefix msg is already included. Give each its own --prefix."
#endif
