#pragma once

#include <atomic>
#include <cstdlib>

#include "planner.hpp"

// Counts the blocks of memory that the library has taken and not given back.
static std::atomic<long> blocks_held;
static const refuge_Allocator counting_allocator = {
    .allocate = [](std::size_t size) { return blocks_held++, std::malloc(size); },
    .allocate_zeros = [](std::size_t size) { return blocks_held++, std::calloc(size, 1); },
    .resize = [](void *block, std::size_t size) { return std::realloc(block, size); },
    .release = [](void *block) { blocks_held--, std::free(block); }};
